stet 55 sha384:26ddffcae810c9e652173bd82c143449b901fbec22662ef3d37be99e9c436ea6b13803723d2f2c6d0cbd96cded67af8a

limits src/main.stet
  // $1 is the lab's folder, which has the daemon's socket in it.
  may edit $1
  may listen on $1
  may connect to $1
