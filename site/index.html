<!doctype html>
<html lang="en">
<head>
  <meta charset="utf-8">
  <meta name="viewport" content="width=device-width, initial-scale=1">
  <title>Pass This, Block That</title>
  <meta name="description" content="Find an optical filter, or a stacked pair, by marking the wavelengths to keep and to reject.">
  %SCRIPTS%
  %STYLES%
</head>
<body></body>
</html>
