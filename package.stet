stet 55 sha384:26ddffcae810c9e652173bd82c143449b901fbec22662ef3d37be99e9c436ea6b13803723d2f2c6d0cbd96cded67af8a

// The rules can use no file, clock or other port, and can import no other layer.
folder src/rules restricted

// The storage layer can import the rules, but not the command.
folder src/storage trusted

// All that this program may access. If its code needs more, stet check says what to add.
limits src/main.stet
  may edit $--register, register
  only src/storage/ may use files

// This test writes a large log itself, and runs the built program on it.
limits test/large.stet
  may edit register
  may run $PROGRAM *
  only test/large may use files
