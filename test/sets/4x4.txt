board 4x4
A A G G
A B F C
A B F E
A C F D
A D E G
A E G D
B B D F
B B E C
B D C E
B E C D
B F C D
C D G F
C D G G
C G F G
D F D F
E E E F
