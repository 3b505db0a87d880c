# A sample, to show the format. It isn't any office's approved list.
style: macron

[words]
ā
a
i
ka
ki
kōrero
mai
Māori
mō
ngā
o
ō
tae
te
whaka+aro
whaka+āhua
tangata = person
tāngata = people
keke = cake
kekē = to creak
kēkē = armpit

[phrases]
ngā tāngata
te tangata
kōrero o

[protected]
Maaka
