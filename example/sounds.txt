;;; A few words, to try the program with. A full list, such as the CMU Pronouncing Dictionary,
;;; has the same format.
a         AH0
a(2)      EY1
c         S IY1
cream     K R IY1 M
file      F AY1 L
for       F AO1 R
four      F AO1 R
i         AY1
ice       AY1 S
my        M AY1
name      N EY1 M
notes     N OW1 T S
read      R IY1 D
read(2)   R EH1 D
red       R EH1 D
reed      R IY1 D
right     R AY1 T
save      S EY1 V
scream    S K R IY1 M
sea       S IY1
see       S IY1
select    S AH0 L EH1 K T
sell      S EH1 L
cell      S EH1 L
stream    S T R IY1 M
three     TH R IY1
to        T UW1
too       T UW1
two       T UW1
user      Y UW1 Z ER0
write     R AY1 T
