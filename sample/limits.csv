time,earlier,later,town,from,to
imsak,0,0,*,2027-01-08,2027-01-20
subuh,0,0,*,2027-01-08,2027-01-20
maghrib,0,0,*,2027-01-08,2027-01-20
*,0,0,Jakarta,*,*
