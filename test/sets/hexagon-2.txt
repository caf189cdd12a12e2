board hexagon-2
A A J
A C G
A C I
A D F
A F K
B E C
B E G
B F I
B G G
B H D
B H J
C D K
C D K
C F D
C I K
D F I
D H K
E E I
E E J
E E K
G I J
G I J
H H H
I J J
