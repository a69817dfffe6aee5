time,earlier,later
imsak,0,1
subuh,0,1
