laptops ann bob cy

ann: add length north-wall 12.5
ann: add area slab 80
cy: add count doors 6
settle

# Bob takes his laptop to the site, and works there.
bob: offline
bob: correct north-wall 12.75
bob: remove doors
bob: add area roof 95.2

# Ann's laptop crashes, and forgets the changes that it was keeping for Bob.
ann: correct north-wall 13
ann: add count windows 9
run 30
ann: crash
ann: restart
cy: correct doors 7
show

# Bob finds a gap in Ann's changes, and merges her full copy.
bob: online
run 30
settle
show
