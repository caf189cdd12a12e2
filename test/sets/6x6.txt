board 6x6
A A C B
A A J C
A C H C
A E E I
A G B E
A H C G
A H I F
A H J J
A K C H
A K E G
B C B G
B D H G
B D K F
B F G E
B F J F
B G E J
B I C E
B J C E
B K F D
B K H F
C D H J
C F F H
C G E D
C H K H
C I I E
C J I I
C K I J
D D H I
D E E K
D G D G
D G D K
D H K I
E E I J
E G F G
E J J J
F J F K
