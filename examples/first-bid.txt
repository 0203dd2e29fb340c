laptops ann bob

ann: add length north-wall 12.5
ann: add count doors 6
settle

# Bob takes his laptop to the site, and both keep working.
bob: offline
bob: correct north-wall 12.75
bob: add area roof 95.2
ann: correct north-wall 13
ann: remove doors
show

bob: online
settle
show
