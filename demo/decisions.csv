day,action,subject,time,note
2027-01-06,give_up,bus,,stolen
2027-01-06,add_exit,north-4,2027-01-06T14:00:00Z,"gate was up, seen on camera"
