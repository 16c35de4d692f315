{"seed":4,"habitat":{"shell":{"tiles":["stone","stone","stone","salt","ice","window","ice","ice","ice","ice","ice","ice","ice","ice","ice","ice","ice","ice","ice","ice","hollow","ice","ice","ice","ice","ice","ice","ice","ice","ice","stone","ice","ice","ice","stone","door","ice","stone","stone","stone","ice","ice","salt","ice","ice","hollow","ice","stone","stone","stone","farm","salt","stone","ice","ice","ice","ice","ice","ice","ice","hollow","ice","ice","ice","ice","nursery","salt","ice","ice","ice","ice","ice","ice","ice","ice","ice","ice","ice","ice","stone","door","ice","ice","stone","stone","stone","stone","stone","ice","ice","stone","stone","stone","ice","stone","farm","farm","farm","farm","farm","ice","ice","ice","ice","ice","ice","ice","ice","ice","ice","ice","ice","ice","ice","nursery","ice","ice","salt","stone","stone","ice","ice","ice","ice","ice","hollow","salt","ice","ice","door","ice","ice","stone","stone","ice","ice","ice","ice","stone","stone","stone","ice","salt","ice","farm","ice","ice","ice","stone","ice","ice","ice","ice","ice","ice","ice","ice","ice","ice","nursery","ice","stone","stone","stone","ice","ice","ice","ice","ice","ice","salt","hollow","ice","ice","door","ice","ice","ice","ice","ice","ice","stone","stone","stone","ice","ice","ice","ice","salt","farm","ice","ice","ice","ice","ice","stone","stone","ice","ice","ice","ice","ice","ice","ice","nursery","ice","ice","ice","ice","ice","stone","stone","ice","salt","ice","ice","hollow","hollow","ice","door","ice","stone","stone","stone","ice","stone","stone","ice","ice","stone","stone","stone","ice","ice","farm","ice","ice","ice","ice","ice","ice","stone","ice","ice","ice","ice","ice","ice","ice","nursery","ice","ice","ice","ice","ice","salt","ice","ice","ice","ice","ice","hollow","hollow","ice","door","ice","salt","ice","ice","ice","ice","ice","ice","ice","ice","ice","stone","stone","stone","farm","ice","salt","ice","ice","ice","ice","ice","ice","ice","hollow","ice","ice","nursery","farm","farm","ice","ice","ice","stone","stone","ice","ice","ice","ice","ice","ice","ice","door","ice","ice","stone","stone","salt","ice","ice","ice","ice","ice","ice","ice","ice","nursery","hollow","farm","ice","ice","ice","ice","ice","ice","ice","ice","ice","ice","ice","ice","ice","hollow","ice","ice","ice","ice","ice","ice","ice","sea","sea","sea","sea","sea","sea","sea","sea","sea","sea","sea","sea","sea","sea","sea"],"levels":[1,1,1,1,1,1,1,1,1,1,1,1,1,1,1,1,1,1,1,1,1,1,1,1,1,1,1,1,1,1,1,1,1,1,1,1,1,1,1,1,1,1,1,1,1,2,2,2,2,2,2,2,2,2,2,2,2,2,2,2,2,2,2,2,2,2,2,2,2,2,2,2,2,2,2,2,2,2,2,2,2,2,2,2,2,2,2,2,2,2,3,3,3,3,3,3,3,3,3,3,3,3,3,3,3,3,3,3,3,3,3,3,3,3,3,3,3,3,3,3,3,3,3,3,3,3,3,3,3,3,3,3,3,3,3,4,4,4,4,4,4,4,4,4,4,4,4,4,4,4,4,4,4,4,4,4,4,4,4,4,4,4,4,4,4,4,4,4,4,4,4,4,4,4,4,4,4,4,4,4,5,5,5,5,5,5,5,5,5,5,5,5,5,5,5,5,5,5,5,5,5,5,5,5,5,5,5,5,5,5,5,5,5,5,5,5,5,5,5,5,5,5,5,5,5,6,6,6,6,6,6,6,6,6,6,6,6,6,6,6,6,6,6,6,6,6,6,6,6,6,6,6,6,6,6,6,6,6,6,6,6,6,6,6,6,6,6,6,6,6,7,7,7,7,7,7,7,7,7,7,7,7,7,7,7,7,7,7,7,7,7,7,7,7,7,7,7,7,7,7,7,7,7,7,7,7,7,7,7,7,7,7,7,7,7,8,8,8,8,8,8,8,8,8,8,8,8,8,8,8,8,8,8,8,8,8,8,8,8,8,8,8,8,8,8,8,8,8,8,8,8,8,8,8,8,8,8,8,8,8]},"residents":[{"at":357,"home":8,"birthplace":350,"age":56,"rest":0},{"at":356,"home":8,"birthplace":352,"age":56,"rest":0},{"at":354,"home":8,"birthplace":354,"age":56,"rest":0},{"at":349,"home":8,"birthplace":321,"parent":0,"age":56,"rest":0},{"at":292,"home":7,"birthplace":292,"parent":1,"age":56,"rest":0},{"at":307,"home":7,"birthplace":292,"parent":2,"age":56,"rest":0},{"at":353,"home":7,"birthplace":292,"parent":0,"age":56,"rest":0},{"at":348,"home":7,"birthplace":292,"parent":1,"age":56,"rest":0},{"at":307,"home":7,"birthplace":292,"parent":0,"age":56,"rest":0},{"at":294,"home":7,"birthplace":292,"parent":1,"age":56,"rest":0},{"at":307,"home":6,"birthplace":249,"parent":4,"age":56,"rest":0},{"at":249,"home":6,"birthplace":249,"parent":5,"age":56,"rest":0},{"at":219,"home":5,"birthplace":204,"parent":10,"age":56,"rest":0},{"at":204,"home":5,"birthplace":204,"parent":11,"age":56,"rest":0},{"at":234,"home":5,"birthplace":204,"parent":10,"age":56,"rest":0},{"at":174,"home":4,"birthplace":159,"parent":12,"age":56,"rest":0},{"at":204,"home":5,"birthplace":204,"parent":11,"age":56,"rest":0},{"at":159,"home":4,"birthplace":159,"parent":13,"age":56,"rest":0},{"at":97,"home":3,"birthplace":114,"parent":15,"age":56,"rest":0},{"at":129,"home":3,"birthplace":114,"parent":17,"age":56,"rest":0},{"at":99,"home":3,"birthplace":114,"parent":15,"age":56,"rest":0},{"at":129,"home":3,"birthplace":114,"parent":17,"age":56,"rest":0},{"at":129,"home":3,"birthplace":114,"parent":15,"age":56,"rest":0},{"at":97,"home":3,"birthplace":114,"parent":17,"age":56,"rest":0},{"at":35,"home":2,"birthplace":65,"parent":18,"age":56,"rest":0},{"at":144,"home":3,"birthplace":114,"parent":15,"age":56,"rest":0},{"at":50,"home":2,"birthplace":65,"parent":19,"age":56,"rest":0},{"at":98,"home":3,"birthplace":114,"parent":17,"age":56,"rest":0},{"at":5,"home":2,"birthplace":65,"parent":18,"age":56,"rest":0},{"at":97,"home":3,"birthplace":114,"parent":15,"age":56,"rest":0},{"at":98,"home":2,"birthplace":65,"parent":19,"age":56,"rest":0},{"at":97,"home":3,"birthplace":114,"parent":17,"age":56,"rest":0}]},"relics":[304,253,209,157,124,76,25],"warmth":12,"beat":650,"chronicle":[{"tide":5,"event":{"first_hatched":[4,7]}},{"tide":23,"event":{"first_hatched":[10,6]}},{"tide":31,"event":{"first_hatched":[12,5]}},{"tide":39,"event":{"first_hatched":[15,4]}},{"tide":47,"event":{"first_hatched":[18,3]}},{"tide":66,"event":{"first_hatched":[24,2]}}]}
