{"edition":0,"panel":{"shot":{"tick":189,"pose":{"pelvis":{"x":0,"y":-111.93664600998596},"waist":{"x":0,"y":-143.93664600998596},"chest":{"x":0,"y":-185.93664600998596},"head":{"x":0,"y":-221.93664600998596},"limbs":[{"root":{"x":-22,"y":-185.93664600998596},"joint":{"x":-29.35241985689085,"y":-139.51529400201449},"tip":{"x":-3.3275930915736645,"y":-100.37824771802379}},{"root":{"x":22,"y":-185.93664600998596},"joint":{"x":29.35241985689085,"y":-139.51529400201449},"tip":{"x":36.7048397137817,"y":-93.093941994043}},{"root":{"x":-12,"y":-111.93664600998596},"joint":{"x":-13.81477382853005,"y":-59.96832300499298},"tip":{"x":-15.629547657060101,"y":-8}},{"root":{"x":12,"y":-111.93664600998596},"joint":{"x":13.81477382853005,"y":-59.96832300499298},"tip":{"x":15.629547657060101,"y":-8}}]},"tangle":2,"run_up":[{"pelvis":{"x":0,"y":-111.93664600998596},"waist":{"x":0,"y":-143.93664600998596},"chest":{"x":0,"y":-185.93664600998596},"head":{"x":0,"y":-221.93664600998596},"limbs":[{"root":{"x":-22,"y":-185.93664600998596},"joint":{"x":-29.35241985689085,"y":-139.51529400201449},"tip":{"x":-36.7048397137817,"y":-93.093941994043}},{"root":{"x":22,"y":-185.93664600998596},"joint":{"x":29.35241985689085,"y":-139.51529400201449},"tip":{"x":36.7048397137817,"y":-93.093941994043}},{"root":{"x":-12,"y":-111.93664600998596},"joint":{"x":-13.81477382853005,"y":-59.96832300499298},"tip":{"x":-15.629547657060101,"y":-8}},{"root":{"x":12,"y":-111.93664600998596},"joint":{"x":13.81477382853005,"y":-59.96832300499298},"tip":{"x":15.629547657060101,"y":-8}}]},{"pelvis":{"x":0,"y":-111.93664600998596},"waist":{"x":0,"y":-143.93664600998596},"chest":{"x":0,"y":-185.93664600998596},"head":{"x":0,"y":-221.93664600998596},"limbs":[{"root":{"x":-22,"y":-185.93664600998596},"joint":{"x":-29.35241985689085,"y":-139.51529400201449},"tip":{"x":-19.495788995703137,"y":-93.56045934812543}},{"root":{"x":22,"y":-185.93664600998596},"joint":{"x":29.35241985689085,"y":-139.51529400201449},"tip":{"x":36.7048397137817,"y":-93.093941994043}},{"root":{"x":-12,"y":-111.93664600998596},"joint":{"x":-13.81477382853005,"y":-59.96832300499298},"tip":{"x":-15.629547657060101,"y":-8}},{"root":{"x":12,"y":-111.93664600998596},"joint":{"x":13.81477382853005,"y":-59.96832300499298},"tip":{"x":15.629547657060101,"y":-8}}]}],"nerves":{"tremors":[{"touch":{"beat":{"school":"parrot","number":1},"limb":"left_arm","at":{"x":293.2951602862183,"y":441.906058005957},"radius":217.5},"reach":0,"age":25}],"holds":[null,null,null,null,{"touch":{"beat":{"school":"parrot","number":1},"limb":"left_arm","at":{"x":293.2951602862183,"y":441.906058005957},"radius":217.5},"age":24},null,null,null,null,null,null]},"stance":"upright","topple":0,"traffic":{"parrot":{"progress":3000,"signal":"wait","speed":0,"has_moved":false,"sway":0,"sway_speed":0},"pineapple":{"progress":3000,"signal":"wait","speed":0,"has_moved":false,"sway":0,"sway_speed":0},"is_nosing":false},"is_in_unison":false},"revision":1}}
