time,earlier,later
imsak,1,0
subuh,0,1
terbit,1,0
dhuha,0,2
dzuhur,0,2
ashar,0,2
maghrib,0,1
isya,0,2
