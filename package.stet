stet 55 sha384:26ddffcae810c9e652173bd82c143449b901fbec22662ef3d37be99e9c436ea6b13803723d2f2c6d0cbd96cded67af8a

// It uses no files, network or other programs, and C's answers all go through one check.
limits src/main.stet
  may run nothing
  only src/erfc may use src/erfc.Libm

foreign src/erfc sandboxed
