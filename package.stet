stet 55 sha384:26ddffcae810c9e652173bd82c143449b901fbec22662ef3d37be99e9c436ea6b13803723d2f2c6d0cbd96cded67af8a

// All that this program may access. If its code needs more, stet check says what to add.
limits src/main.stet
  may edit args
  only src/disk may use files

// This script runs the built program, in an empty folder.
limits test/awkward.stet
  may edit .
  may run $PROGRAM shrink big.bin small.bin
  only test/timed may use files

// So does this one.
limits test/speed.stet
  may edit .
  may run $PROGRAM shrink big.bin small.bin
  only test/timed may use files

// And this one, with options.
limits test/marked.stet
  may edit .
  may run $PROGRAM shrink big.bin small.bin --map map *
  only test/marked, test/timed may use files

// And this one, which is run by hand.
limits slow/largest.stet
  may edit .
  may run $PROGRAM shrink big.bin small.bin
  only test/timed may use files
