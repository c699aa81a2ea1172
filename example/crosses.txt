# Label a set of neurons with GFP: balance a GAL4 driver and a UAS reporter, then combine them.

chromosome w       on X  recessive=white
chromosome CyO     on 2  dominant=Curly  lethal
chromosome Sp      on 2  dominant=Sternopleural  lethal
chromosome UAS-GFP on 2  hides=white
chromosome TM3     on 3  dominant=Stubble  recessive=ebony  lethal
chromosome TM6B    on 3  dominant=Humeral  recessive=ebony  lethal
chromosome GAL4    on 3  hides=white

# The reporter line is weak, so it's raised cool.
cross reporter at=18
  virgins 5 stock w; Sp/CyO; TM3/TM6B
  males   3 stock w/Y; UAS-GFP; +
  keep reporter-virgins: w; UAS-GFP/CyO; +/TM3

cross driver
  virgins 5 stock w; Sp/CyO; TM3/TM6B
  males   3 stock w/Y; +; GAL4
  keep driver-males: w/Y; +/Sp; GAL4/TM6B

cross combine yield=80
  virgins 4 from reporter-virgins
  males   3 from driver-males
  keep 4 labeled: w; UAS-GFP/Sp; GAL4/TM3
