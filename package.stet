stet 55 sha384:26ddffcae810c9e652173bd82c143449b901fbec22662ef3d37be99e9c436ea6b13803723d2f2c6d0cbd96cded67af8a

// All that this program may access.
limits src/main.stet
  may edit $--data, data
  only src/ledger/ may use files except files.read
  only src/ledger/lone_file may use Disk.implement

// What a port's events mean.
folder src/ports trusted

// The events on disk.
folder src/ledger trusted

// The command that takes the ports' reports.
folder src/collector trusted

// The technician's questions.
folder src/queries trusted
