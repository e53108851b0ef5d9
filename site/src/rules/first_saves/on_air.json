{"cash":686,"ovens":2,"larder":[["flour",200],["butter",100],["jam",200]],"history":[{"slot":"lunchtime","dishes":["pie"],"copies":3,"rating":153000,"spent":5850,"earned":5336}],"plan":{"menu":[{"dish":"tarts","skipped":["chill_pastry","bake_tarts"],"paces":[["spoon_jam","lingering"]]}],"kitchen":{"ovens":2,"assistants":1}},"sponsor":"dairy","phase":{"on_air":{"episode":{"rundown":{"slot":"teatime","scenes":["titles",{"cook":["tarts","weigh_flour","steady"]},{"cook":["tarts","rub_pastry","steady"]},{"reveal":["tarts","chill_pastry"]},{"cook":["tarts","roll_pastry","steady"]},{"cook":["tarts","stamp_rounds","steady"]},{"cook":["tarts","spoon_jam","lingering"]},{"reveal":["tarts","bake_tarts"]},{"serve":"tarts"},{"padding":475},"credits"]},"timetable":{"kitchen":{"ovens":2,"assistants":1},"jobs":[{"batch":{"step":"weigh_flour","copies":[0,1]},"lane":0,"start":0},{"batch":{"step":"rub_pastry","copies":[0,1]},"lane":0,"start":1125},{"batch":{"step":"chill_pastry","copies":[1]},"lane":0,"start":3375},{"batch":{"step":"chill_pastry","copies":[0]},"lane":1,"start":3375},{"batch":{"step":"roll_pastry","copies":[1]},"lane":0,"start":8775},{"batch":{"step":"stamp_rounds","copies":[1]},"lane":0,"start":9975},{"batch":{"step":"spoon_jam","copies":[1]},"lane":0,"start":10875},{"batch":{"step":"bake_tarts","copies":[1]},"lane":0,"start":12075}]},"bill":{"purchases":[{"ingredient":"flour","needed":900,"in_larder":100},{"ingredient":"sugar","needed":0,"in_larder":0},{"ingredient":"butter","needed":450,"in_larder":50},{"ingredient":"eggs","needed":0,"in_larder":0},{"ingredient":"milk","needed":0,"in_larder":0},{"ingredient":"cream","needed":0,"in_larder":0},{"ingredient":"cheese","needed":0,"in_larder":0},{"ingredient":"beef","needed":0,"in_larder":0},{"ingredient":"fillet","needed":0,"in_larder":0},{"ingredient":"onions","needed":0,"in_larder":0},{"ingredient":"garlic","needed":0,"in_larder":0},{"ingredient":"tomatoes","needed":0,"in_larder":0},{"ingredient":"mushrooms","needed":0,"in_larder":0},{"ingredient":"herbs","needed":0,"in_larder":0},{"ingredient":"pasta","needed":0,"in_larder":0},{"ingredient":"apples","needed":0,"in_larder":0},{"ingredient":"lemons","needed":0,"in_larder":0},{"ingredient":"berries","needed":0,"in_larder":0},{"ingredient":"jam","needed":400,"in_larder":0},{"ingredient":"vanilla","needed":0,"in_larder":0},{"ingredient":"ale","needed":0,"in_larder":0},{"ingredient":"brandy","needed":0,"in_larder":0}],"ovens_owned":1,"kitchen":{"ovens":2,"assistants":1}}},"paid":6800,"sponsor":"dairy","stale":["pie"],"close_ups":[100]}}}
