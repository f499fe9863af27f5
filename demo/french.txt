arrêté
avis
chaque
en
est
fermé
gouvernement
la
le
les
loi
juin
par
pendant
peut
pont
public
refaire
selon
sur
travaux
traversier
traversiers
ville
week-end
