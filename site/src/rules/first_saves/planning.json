{"cash":7486,"ovens":1,"larder":[["flour",100],["butter",50]],"history":[{"slot":"lunchtime","dishes":["pie"],"copies":3,"rating":153000,"spent":5850,"earned":5336}],"plan":{"menu":[{"dish":"tarts","skipped":["chill_pastry","bake_tarts"],"paces":[["spoon_jam","lingering"]]}],"kitchen":{"ovens":2,"assistants":1}},"sponsor":"dairy","phase":"planning"}
