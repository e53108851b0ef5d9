{"cash":29048,"ovens":2,"larder":[["flour",200],["butter",200],["cheese",100],["jam",200]],"history":[{"slot":"lunchtime","dishes":["pie"],"copies":3,"rating":153000,"spent":5850,"earned":5336},{"slot":"teatime","dishes":["tarts"],"copies":2,"rating":194000,"spent":6800,"earned":6228},{"slot":"teatime","dishes":["omelette"],"copies":0,"rating":132000,"spent":1900,"earned":5884},{"slot":"teatime","dishes":["omelette"],"copies":0,"rating":100000,"spent":1900,"earned":5500},{"slot":"teatime","dishes":["omelette"],"copies":0,"rating":100000,"spent":1900,"earned":5500},{"slot":"teatime","dishes":["omelette"],"copies":0,"rating":100000,"spent":1450,"earned":5500},{"slot":"teatime","dishes":["omelette"],"copies":0,"rating":100000,"spent":2200,"earned":5500},{"slot":"teatime","dishes":["omelette"],"copies":0,"rating":100000,"spent":1900,"earned":5500}],"plan":{"menu":[],"kitchen":{"ovens":2,"assistants":1}},"sponsor":"dairy","phase":"finished"}
