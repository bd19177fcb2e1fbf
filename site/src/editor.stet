// The request that's being edited. Other files change it only by the functions here.
import ./examples { Example }
import ./request { Request }

pub var asked = Example.diamond.request()

pub fn open(request: Request) { @asked = request }
