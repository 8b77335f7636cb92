# Cmm2, with a slip: line 6 should be -x,y,z
centering 1/2,1/2,0
x,y,z
-x,-y,z
x,-y,z
1/2-x,1/2-y,z
