id,name,email,team,timezone,hours,days,away
ann,Ann Lee,ann@example.com,Design,Europe/London,09:00-17:00,,
bob,Bob Okafor,bob@example.com,Design,Europe/London,10:00-18:00,mon-thu,
cat,Catalina Ruiz,cat@example.com,Sales,Europe/Madrid,09:00-18:00,,2027-01-11..2027-01-13
dan,Dan Weiss,dan@example.com,Sales,America/New_York,08:00-16:00,,
eve,Eve Müller,eve@example.com,Finance,Europe/Berlin,08:30-16:30,,
fay,Fay Chen,fay@example.com,Finance,Europe/London,09:00-17:00,,yes
gus,Gus Patel,gus@example.com,Support,Europe/London,09:00-17:00,,
hal,Hal Berg,hal@example.com,Support,Europe/Oslo,08:00-16:00,mon wed fri,
kai,Kai Tane,kai@example.com,Support,Pacific/Auckland,11:00-17:00,,
