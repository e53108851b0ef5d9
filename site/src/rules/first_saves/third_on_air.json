{"cash":1314,"ovens":2,"larder":[["flour",200],["butter",75],["cheese",150],["garlic",7],["jam",200]],"history":[{"slot":"lunchtime","dishes":["pie"],"copies":3,"rating":153000,"spent":5850,"earned":5336},{"slot":"teatime","dishes":["tarts"],"copies":2,"rating":194000,"spent":6800,"earned":6228}],"plan":{"menu":[{"dish":"pizza","skipped":["reduce_sauce","prove_dough","bake_pizza"],"paces":[]},{"dish":"omelette","skipped":[],"paces":[]}],"dropped":[],"kitchen":{"ovens":2,"assistants":1}},"sponsor":"dairy","phase":{"on_air":{"episode":{"rundown":{"slot":"teatime","scenes":["titles",{"cook":["pizza","peel_garlic","steady"]},{"cook":["pizza","crush_tomatoes","steady"]},{"reveal":["pizza","reduce_sauce"]},{"cook":["pizza","knead_dough","steady"]},{"reveal":["pizza","prove_dough"]},{"cook":["pizza","spin_dough","steady"]},{"cook":["pizza","top_pizza","steady"]},{"reveal":["pizza","bake_pizza"]},{"serve":"pizza"},{"cook":["omelette","crack_eggs","steady"]},{"cook":["omelette","grate_cheese","steady"]},{"cook":["omelette","swirl_eggs","steady"]},{"cook":["omelette","set_omelette","steady"]},{"cook":["omelette","fold_omelette","steady"]},{"serve":"omelette"},{"padding":155},"credits"]},"timetable":{"kitchen":{"ovens":2,"assistants":1},"jobs":[{"batch":{"step":"knead_dough","copies":[1,2]},"lane":0,"start":0},{"batch":{"step":"prove_dough","copies":[2]},"lane":0,"start":2250},{"batch":{"step":"peel_garlic","copies":[0,2]},"lane":0,"start":2250},{"batch":{"step":"prove_dough","copies":[1]},"lane":1,"start":2250},{"batch":{"step":"crush_tomatoes","copies":[0,2]},"lane":0,"start":3750},{"batch":{"step":"reduce_sauce","copies":[2]},"lane":2,"start":5250},{"batch":{"step":"reduce_sauce","copies":[0]},"lane":3,"start":5250},{"batch":{"step":"spin_dough","copies":[2]},"lane":0,"start":9450},{"batch":{"step":"top_pizza","copies":[2]},"lane":0,"start":10650},{"batch":{"step":"bake_pizza","copies":[2]},"lane":0,"start":12150}]},"bill":{"purchases":[{"ingredient":"flour","needed":1500,"in_larder":200},{"ingredient":"sugar","needed":0,"in_larder":0},{"ingredient":"butter","needed":25,"in_larder":100},{"ingredient":"eggs","needed":4,"in_larder":0},{"ingredient":"milk","needed":0,"in_larder":0},{"ingredient":"cream","needed":0,"in_larder":0},{"ingredient":"cheese","needed":650,"in_larder":0},{"ingredient":"beef","needed":0,"in_larder":0},{"ingredient":"fillet","needed":0,"in_larder":0},{"ingredient":"onions","needed":0,"in_larder":0},{"ingredient":"garlic","needed":9,"in_larder":0},{"ingredient":"tomatoes","needed":24,"in_larder":0},{"ingredient":"mushrooms","needed":200,"in_larder":0},{"ingredient":"herbs","needed":20,"in_larder":0},{"ingredient":"pasta","needed":0,"in_larder":0},{"ingredient":"apples","needed":0,"in_larder":0},{"ingredient":"lemons","needed":0,"in_larder":0},{"ingredient":"berries","needed":0,"in_larder":0},{"ingredient":"jam","needed":0,"in_larder":200},{"ingredient":"vanilla","needed":0,"in_larder":0},{"ingredient":"ale","needed":0,"in_larder":0},{"ingredient":"brandy","needed":0,"in_larder":0}],"ovens_owned":2,"kitchen":{"ovens":2,"assistants":1}}},"paid":5600,"sponsor":"dairy","stale":["tarts"],"close_ups":[120]}}}
