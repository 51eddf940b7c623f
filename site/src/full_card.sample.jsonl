{"words":"Locate the nearest samba. It may be inside you. Figure 1 · Observed at 1.6 secondsLocate the nearest samba. It may be inside you.head, shoulders, hips, left upper arm, right upper arm, right forearm, left thigh, left shin, right thigh, right shinStill on duty.left forearmParrot pulse no. 1, which entered by the left hand.The parrot was waiting. The pineapple was waiting. The warden was calm.Return to the intersection","entry":{"edition":0,"panel":{"shot":{"tick":189,"pose":{"pelvis":{"x":0,"y":-111.93664600998596},"waist":{"x":0,"y":-143.93664600998596},"chest":{"x":0,"y":-185.93664600998596},"head":{"x":0,"y":-221.93664600998596},"limbs":[{"root":{"x":-22,"y":-185.93664600998596},"joint":{"x":-29.35241985689085,"y":-139.51529400201449},"tip":{"x":-3.3275930915736645,"y":-100.37824771802379}},{"root":{"x":22,"y":-185.93664600998596},"joint":{"x":29.35241985689085,"y":-139.51529400201449},"tip":{"x":36.7048397137817,"y":-93.093941994043}},{"root":{"x":-12,"y":-111.93664600998596},"joint":{"x":-13.81477382853005,"y":-59.96832300499298},"tip":{"x":-15.629547657060101,"y":-8}},{"root":{"x":12,"y":-111.93664600998596},"joint":{"x":13.81477382853005,"y":-59.96832300499298},"tip":{"x":15.629547657060101,"y":-8}}]},"tangle":2,"run_up":[{"pelvis":{"x":0,"y":-111.93664600998596},"waist":{"x":0,"y":-143.93664600998596},"chest":{"x":0,"y":-185.93664600998596},"head":{"x":0,"y":-221.93664600998596},"limbs":[{"root":{"x":-22,"y":-185.93664600998596},"joint":{"x":-29.35241985689085,"y":-139.51529400201449},"tip":{"x":-36.7048397137817,"y":-93.093941994043}},{"root":{"x":22,"y":-185.93664600998596},"joint":{"x":29.35241985689085,"y":-139.51529400201449},"tip":{"x":36.7048397137817,"y":-93.093941994043}},{"root":{"x":-12,"y":-111.93664600998596},"joint":{"x":-13.81477382853005,"y":-59.96832300499298},"tip":{"x":-15.629547657060101,"y":-8}},{"root":{"x":12,"y":-111.93664600998596},"joint":{"x":13.81477382853005,"y":-59.96832300499298},"tip":{"x":15.629547657060101,"y":-8}}]},{"pelvis":{"x":0,"y":-111.93664600998596},"waist":{"x":0,"y":-143.93664600998596},"chest":{"x":0,"y":-185.93664600998596},"head":{"x":0,"y":-221.93664600998596},"limbs":[{"root":{"x":-22,"y":-185.93664600998596},"joint":{"x":-29.35241985689085,"y":-139.51529400201449},"tip":{"x":-19.495788995703137,"y":-93.56045934812543}},{"root":{"x":22,"y":-185.93664600998596},"joint":{"x":29.35241985689085,"y":-139.51529400201449},"tip":{"x":36.7048397137817,"y":-93.093941994043}},{"root":{"x":-12,"y":-111.93664600998596},"joint":{"x":-13.81477382853005,"y":-59.96832300499298},"tip":{"x":-15.629547657060101,"y":-8}},{"root":{"x":12,"y":-111.93664600998596},"joint":{"x":13.81477382853005,"y":-59.96832300499298},"tip":{"x":15.629547657060101,"y":-8}}]}],"nerves":{"tremors":[{"touch":{"beat":{"school":"parrot","number":1},"limb":"left_arm","at":{"x":293.2951602862183,"y":441.906058005957},"radius":217.5},"reach":0,"age":25}],"holds":[null,null,null,null,{"touch":{"beat":{"school":"parrot","number":1},"limb":"left_arm","at":{"x":293.2951602862183,"y":441.906058005957},"radius":217.5},"age":24},null,null,null,null,null,null]},"stance":"upright","topple":0,"traffic":{"parrot":{"progress":3000,"signal":"wait","speed":0,"has_moved":false,"sway":0,"sway_speed":0},"pineapple":{"progress":3000,"signal":"wait","speed":0,"has_moved":false,"sway":0,"sway_speed":0},"is_nosing":false},"is_in_unison":false},"revision":1}}}
{"words":"If taken by the Parrot, flap normally.Rev. 2 Figure 2 · Observed at 60.0 secondsIf taken by the Parrot, flap normally.head, shoulders, hips, left upper arm, left forearm, right upper arm, right forearm, left thigh, left shin, right thigh, right shinParrot pulse no. 90, which entered by the left foot.The parrot was trying to advance. The pineapple was advancing. The warden was calm.Return to the intersection","entry":{"edition":0,"panel":{"shot":{"tick":7205,"pose":{"pelvis":{"x":30.381411426200835,"y":-80.55111223667525},"waist":{"x":10.690472065945336,"y":-105.77544388512018},"chest":{"x":-7.1437654710141345,"y":-143.8009612580016},"head":{"x":-24.646041249560174,"y":-175.20978153068614},"limbs":[{"root":{"x":-27.061893618713917,"y":-134.45921778626092},"joint":{"x":-42.64347521634735,"y":-178.80123301917848},"tip":{"x":-36.57820148275987,"y":-225.40823307857568}},{"root":{"x":12.774362676685652,"y":-153.14270472974226},"joint":{"x":30.56459653253611,"y":-196.64566531122628},"tip":{"x":45.71485909687515,"y":-241.13689528109325}},{"root":{"x":20.922287058033984,"y":-73.16700997657944},"joint":{"x":-24.48491072967452,"y":-47.82561322999265},"tip":{"x":8.950407884853956,"y":-8}},{"root":{"x":39.84053579436768,"y":-87.93521449677107},"joint":{"x":11.308267998287622,"y":-44.4621228835355},"tip":{"x":-33.833754189513456,"y":-18.651314434436593}}]},"tangle":70,"run_up":[{"pelvis":{"x":-12.504178264337384,"y":-75.70294207083019},"waist":{"x":-3.882487391410761,"y":-106.51960065821915},"chest":{"x":14.470322528868591,"y":-144.29756206470714},"head":{"x":24.843612291000767,"y":-178.53666782120348},"limbs":[{"root":{"x":-5.31813344595845,"y":-153.91093868961536},"joint":{"x":-34.48000387191662,"y":-190.76993098809834},"tip":{"x":-48.98444589075878,"y":-235.47587199957962}},{"root":{"x":34.25877850369563,"y":-134.6841854397989},"joint":{"x":51.59926396351358,"y":-178.36836523086106},"tip":{"x":42.35162946514672,"y":-224.44961148337268}},{"root":{"x":-24.060425234608246,"y":-78.93607614817768},"joint":{"x":-47.92179827262829,"y":-32.73396714068268},"tip":{"x":3.8177186275579302,"y":-37.93227368563988}},{"root":{"x":-0.9479312940665228,"y":-72.4698079934827},"joint":{"x":37.618930275944074,"y":-37.59005471683753},"tip":{"x":-5.141199072019333,"y":-8}}]},{"pelvis":{"x":25.257596734298147,"y":-64.76738573182753},"waist":{"x":8.503371121004776,"y":-92.03083973345514},"chest":{"x":9.126361921990398,"y":-134.02621903239572},"head":{"x":10.087428540897676,"y":-170.01212048350766},"limbs":[{"root":{"x":-12.871217710788002,"y":-134.35254754719773},"joint":{"x":-47.32212354902326,"y":-166.32339500116814},"tip":{"x":-68.74729842960315,"y":-208.1559407202201}},{"root":{"x":31.1239415547688,"y":-133.69989051759373},"joint":{"x":38.0736125838076,"y":-180.1832431568789},"tip":{"x":17.06731776733582,"y":-222.2276908055693}},{"root":{"x":15.033801483687794,"y":-58.48455112684252},"joint":{"x":-30.330577699169808,"y":-33.066583046094685},"tip":{"x":15.228904457602326,"y":-8}},{"root":{"x":35.4813919849085,"y":-71.05022033681254},"joint":{"x":34.16929468761088,"y":-19.066776812143807},"tip":{"x":-17.608188052958617,"y":-23.87221966894979}}]}],"nerves":{"tremors":[{"touch":{"beat":{"school":"pineapple","number":132},"limb":"left_leg","at":{"x":501.2678784390956,"y":472},"radius":402.5},"reach":0,"age":38}],"holds":[{"touch":{"beat":{"school":"parrot","number":90},"limb":"left_leg","at":{"x":434.2277005042763,"y":472},"radius":357.5},"age":16},{"touch":{"beat":{"school":"parrot","number":90},"limb":"left_leg","at":{"x":434.2277005042763,"y":472},"radius":357.5},"age":24},{"touch":{"beat":{"school":"parrot","number":90},"limb":"left_leg","at":{"x":434.2277005042763,"y":472},"radius":357.5},"age":32},{"touch":{"beat":{"school":"parrot","number":90},"limb":"left_leg","at":{"x":434.2277005042763,"y":472},"radius":357.5},"age":16},{"touch":{"beat":{"school":"parrot","number":90},"limb":"left_leg","at":{"x":434.2277005042763,"y":472},"radius":357.5},"age":8},{"touch":{"beat":{"school":"parrot","number":90},"limb":"left_leg","at":{"x":434.2277005042763,"y":472},"radius":357.5},"age":16},{"touch":{"beat":{"school":"parrot","number":90},"limb":"left_leg","at":{"x":434.2277005042763,"y":472},"radius":357.5},"age":8},{"touch":{"beat":{"school":"parrot","number":90},"limb":"left_leg","at":{"x":434.2277005042763,"y":472},"radius":357.5},"age":40},{"touch":{"beat":{"school":"parrot","number":90},"limb":"left_leg","at":{"x":434.2277005042763,"y":472},"radius":357.5},"age":48},{"touch":{"beat":{"school":"parrot","number":90},"limb":"left_leg","at":{"x":434.2277005042763,"y":472},"radius":357.5},"age":24},{"touch":{"beat":{"school":"parrot","number":90},"limb":"left_leg","at":{"x":434.2277005042763,"y":472},"radius":357.5},"age":16}]},"stance":"upright","topple":0,"traffic":{"parrot":{"progress":21000,"signal":"advance","speed":72,"has_moved":false,"sway":-1.0021634211499488,"sway_speed":16.686110068831635},"pineapple":{"progress":7283,"signal":"advance","speed":72,"has_moved":true,"sway":-5.669332373631987,"sway_speed":17.933331210764646},"is_nosing":false,"ticks_since_bump":376},"is_in_unison":false},"revision":2}}}
{"words":"If taken by the Pineapple, remain spiky.Rev. 2 Figure 3 · Observed at 16.5 secondsIf taken by the Pineapple, remain spiky.head, shoulders, hips, left upper arm, left forearm, right upper arm, right forearm, left thigh, left shinPineapple pulse no. 35, which entered by the right foot.right thigh, right shinPineapple pulse no. 36, which entered by the right foot.The parrot was waiting. The pineapple was advancing. The warden was calm.Return to the intersection","entry":{"edition":0,"panel":{"shot":{"tick":1977,"pose":{"pelvis":{"x":23.39683296061417,"y":-81.91468950978097},"waist":{"x":7.76288236794678,"y":-109.83564201620587},"chest":{"x":-12.599906914263325,"y":-146.56923444395937},"head":{"x":-31.777327718915267,"y":-177.00255717783136},"limbs":[{"root":{"x":-31.84131247165802,"y":-135.9030114866112},"joint":{"x":12.760033772212957,"y":-121.08005924239428},"tip":{"x":-6.162792364769636,"y":-78.05766215681189}},{"root":{"x":6.641498643131367,"y":-157.2354574013075},"joint":{"x":17.964816397250058,"y":-202.85105204874426},"tip":{"x":58.25969095338223,"y":-227.04450332187955}},{"root":{"x":12.926475770704831,"y":-76.0519580375307},"joint":{"x":-37.52767325446334,"y":-63.46709227956086},"tip":{"x":-14.876206977532025,"y":-16.659923218560778}},{"root":{"x":33.867190150523506,"y":-87.77742098203124},"joint":{"x":6.56414417940438,"y":-43.52198424597637},"tip":{"x":-31.412014594602844,"y":-8}}]},"tangle":56,"run_up":[{"pelvis":{"x":35.2204033101602,"y":-72.34901941315029},"waist":{"x":12.981091239789112,"y":-95.3579958927038},"chest":{"x":-10.70386284618247,"y":-130.04261712381168},"head":{"x":-25.123264382502207,"y":-162.69987658343638},"limbs":[{"root":{"x":-28.87199777676278,"y":-117.63621260258846},"joint":{"x":-39.08104032003517,"y":-71.75838080606985},"tip":{"x":-59.242699918485584,"y":-29.302433257626028}},{"root":{"x":7.464272084397837,"y":-142.44902164503486},"joint":{"x":53.590962108371045,"y":-151.46725137332913},"tip":{"x":66.66959016056745,"y":-196.6109052825144}},{"root":{"x":26.592037130327633,"y":-64.00927738676113},"joint":{"x":-25.39786847643027,"y":-62.98472138516675},"tip":{"x":-22.539280977588497,"y":-11.063353168299955}},{"root":{"x":43.84876948999277,"y":-80.68876143953945},"joint":{"x":1.973620138159184,"y":-49.859037685317595},"tip":{"x":-28.877975672416984,"y":-8}}]},{"pelvis":{"x":27.476054653457354,"y":-91.65697211670341},"waist":{"x":9.422433033575771,"y":-118.07792490811774},"chest":{"x":-15.86271323058281,"y":-151.6138963179354},"head":{"x":-39.28760779245725,"y":-178.90270911581342},"limbs":[{"root":{"x":-33.4291744452492,"y":-138.36929589385232},"joint":{"x":11.196053474158369,"y":-153.12019529493725},"tip":{"x":32.05278652873916,"y":-111.00135525523581}},{"root":{"x":1.7037479840835843,"y":-164.85849674201847},"joint":{"x":-10.789725726947413,"y":-210.16758098162518},"tip":{"x":-0.7611716202899217,"y":-256.08520398772}},{"root":{"x":17.568197356676983,"y":-84.88686400924782},"joint":{"x":-34.33972381479665,"y":-81.79369093680593},"tip":{"x":-17.48537567112598,"y":-32.600897270945225}},{"root":{"x":37.383911950237724,"y":-98.42708022415901},"joint":{"x":8.489569195334518,"y":-55.19379493652244},"tip":{"x":-13.344938344096494,"y":-8}}]}],"nerves":{"tremors":[{"touch":{"beat":{"school":"pineapple","number":36},"limb":"right_leg","at":{"x":749.8069230508888,"y":472},"radius":157.5},"reach":11,"age":9}],"holds":[{"touch":{"beat":{"school":"pineapple","number":35},"limb":"right_leg","at":{"x":782.2834338694928,"y":462.01052800932354},"radius":132.5},"age":39},{"touch":{"beat":{"school":"pineapple","number":35},"limb":"right_leg","at":{"x":782.2834338694928,"y":462.01052800932354},"radius":132.5},"age":47},{"touch":{"beat":{"school":"pineapple","number":35},"limb":"right_leg","at":{"x":782.2834338694928,"y":462.01052800932354},"radius":132.5},"age":55},{"touch":{"beat":{"school":"pineapple","number":35},"limb":"right_leg","at":{"x":782.2834338694928,"y":462.01052800932354},"radius":132.5},"age":39},{"touch":{"beat":{"school":"pineapple","number":35},"limb":"right_leg","at":{"x":782.2834338694928,"y":462.01052800932354},"radius":132.5},"age":31},{"touch":{"beat":{"school":"pineapple","number":35},"limb":"right_leg","at":{"x":782.2834338694928,"y":462.01052800932354},"radius":132.5},"age":39},{"touch":{"beat":{"school":"pineapple","number":35},"limb":"right_leg","at":{"x":782.2834338694928,"y":462.01052800932354},"radius":132.5},"age":31},{"touch":{"beat":{"school":"pineapple","number":35},"limb":"right_leg","at":{"x":782.2834338694928,"y":462.01052800932354},"radius":132.5},"age":47},{"touch":{"beat":{"school":"pineapple","number":35},"limb":"right_leg","at":{"x":782.2834338694928,"y":462.01052800932354},"radius":132.5},"age":39},{"touch":{"beat":{"school":"pineapple","number":36},"limb":"right_leg","at":{"x":749.8069230508888,"y":472},"radius":157.5},"age":0},{"touch":{"beat":{"school":"pineapple","number":36},"limb":"right_leg","at":{"x":749.8069230508888,"y":472},"radius":157.5},"age":8}]},"stance":"upright","topple":0,"traffic":{"parrot":{"progress":11709,"signal":"wait","speed":0,"has_moved":false,"sway":-0.8729906712975501,"sway_speed":16.0846363961601},"pineapple":{"progress":11736,"signal":"advance","speed":72,"has_moved":true,"sway":-1.150151621837712,"sway_speed":-24.19882343911996},"is_nosing":false,"ticks_since_bump":723},"is_in_unison":false},"revision":2}}}
{"words":"Hips and shoulders may use separate exits.Rev. 2 Figure 4 · Observed at 80.0 secondsHips and shoulders may use separate exits.head, left thigh, left shinParrot pulse no. 123, which entered by the left hand.shoulders, left upper arm, left forearmParrot pulse no. 124, which entered by the left hand.hips, right upper arm, right forearm, right thigh, right shinPineapple pulse no. 174, which entered by the right hand.The parrot was trying to advance. The pineapple was trying to advance. The warden was calm.Return to the intersection","entry":{"edition":0,"panel":{"shot":{"tick":9602,"pose":{"pelvis":{"x":-18.411128810350856,"y":-80.48112143225171},"waist":{"x":-5.9005813196219545,"y":-109.93424013778468},"chest":{"x":18.097776951504883,"y":-144.40275911221465},"head":{"x":19.360139818911414,"y":-177.589795223632},"limbs":[{"root":{"x":0.04283844108918977,"y":-156.97332773042393},"joint":{"x":-3.663369563702898,"y":-203.82697243630798},"tip":{"x":9.667097048966653,"y":-248.89690320936887}},{"root":{"x":36.15271546192057,"y":-131.83219049400535},"joint":{"x":83.15172345543101,"y":-131.5268257515388},"tip":{"x":92.29717110172044,"y":-177.62846116015507}},{"root":{"x":-29.456048324925725,"y":-85.17257674127505},"joint":{"x":-4.786666760413148,"y":-39.396801343970345},"tip":{"x":36.66500226952172,"y":-8}},{"root":{"x":-7.366209295775988,"y":-75.78966612322837},"joint":{"x":43.91245275565176,"y":-67.15839633162395},"tip":{"x":9.438762339750383,"y":-28.22814242661339}}]},"tangle":69,"run_up":[{"pelvis":{"x":-22.583012509605787,"y":-83.19629512027542},"waist":{"x":-7.44723112823838,"y":-111.39041014407874},"chest":{"x":18.720625546291707,"y":-144.2422484040795},"head":{"x":20.909359618525265,"y":-177.03872517968875},"limbs":[{"root":{"x":1.5125197910532062,"y":-157.94922094788097},"joint":{"x":12.414933286835236,"y":-203.66724124586622},"tip":{"x":11.112817306582532,"y":-250.64920048528035}},{"root":{"x":35.92873130153021,"y":-130.53527586027803},"joint":{"x":82.44130002280687,"y":-137.28664245886497},"tip":{"x":80.81118551805464,"y":-184.25836508749973}},{"root":{"x":-33.155805643532034,"y":-88.8722131382882},"joint":{"x":-6.489980144632366,"y":-44.22992656532879},"tip":{"x":37.54929324836486,"y":-16.579566730114223}},{"root":{"x":-12.010219375679544,"y":-77.52037710226264},"joint":{"x":27.834687355271218,"y":-44.108052914893776},"tip":{"x":65.25404751408782,"y":-8}}]},{"pelvis":{"x":-31.248229784671867,"y":-67.45696382893752},"waist":{"x":-11.083821343055188,"y":-92.304431148559},"chest":{"x":14.718584840439217,"y":-125.44407259414453},"head":{"x":16.80060386636898,"y":-158.3222590790341},"limbs":[{"root":{"x":-2.6402749643912955,"y":-138.95961869026064},"joint":{"x":7.766699322937248,"y":-184.7929568425585},"tip":{"x":9.698927188072378,"y":-231.7532219129049}},{"root":{"x":32.07744464526972,"y":-111.92852649802842},"joint":{"x":79.05360314488662,"y":-110.43168561841883},"tip":{"x":91.7985053851269,"y":-155.67068944130068}},{"root":{"x":-40.56603002952993,"y":-75.01861699454378},"joint":{"x":-9.476776264904153,"y":-33.3357871918696},"tip":{"x":35.93355171638549,"y":-8.000000000000007}},{"root":{"x":-21.930429539813808,"y":-59.895310663331266},"joint":{"x":29.94363236828719,"y":-63.512174104837605},"tip":{"x":30.797408649132663,"y":-11.519183557435298}}]}],"nerves":{"tremors":[{"touch":{"beat":{"school":"parrot","number":124},"limb":"left_arm","at":{"x":505.19264599872946,"y":251.97712074402844},"radius":410},"reach":6,"age":18}],"holds":[{"touch":{"beat":{"school":"parrot","number":123},"limb":"left_arm","at":{"x":378.10547167501903,"y":253.0733588114952},"radius":287.5},"age":109},{"touch":{"beat":{"school":"parrot","number":124},"limb":"left_arm","at":{"x":505.19264599872946,"y":251.97712074402844},"radius":410},"age":1},{"touch":{"beat":{"school":"pineapple","number":174},"limb":"right_arm","at":{"x":595.7387933352243,"y":389.19800561698656},"radius":332.5},"age":45},{"touch":{"beat":{"school":"parrot","number":124},"limb":"left_arm","at":{"x":505.19264599872946,"y":251.97712074402844},"radius":410},"age":9},{"touch":{"beat":{"school":"parrot","number":124},"limb":"left_arm","at":{"x":505.19264599872946,"y":251.97712074402844},"radius":410},"age":17},{"touch":{"beat":{"school":"pineapple","number":174},"limb":"right_arm","at":{"x":595.7387933352243,"y":389.19800561698656},"radius":332.5},"age":61},{"touch":{"beat":{"school":"pineapple","number":174},"limb":"right_arm","at":{"x":595.7387933352243,"y":389.19800561698656},"radius":332.5},"age":69},{"touch":{"beat":{"school":"parrot","number":123},"limb":"left_arm","at":{"x":378.10547167501903,"y":253.0733588114952},"radius":287.5},"age":101},{"touch":{"beat":{"school":"parrot","number":123},"limb":"left_arm","at":{"x":378.10547167501903,"y":253.0733588114952},"radius":287.5},"age":93},{"touch":{"beat":{"school":"pineapple","number":174},"limb":"right_arm","at":{"x":595.7387933352243,"y":389.19800561698656},"radius":332.5},"age":37},{"touch":{"beat":{"school":"pineapple","number":174},"limb":"right_arm","at":{"x":595.7387933352243,"y":389.19800561698656},"radius":332.5},"age":29}]},"stance":"upright","topple":0,"traffic":{"parrot":{"progress":12338,"signal":"advance","speed":72,"has_moved":false,"sway":4.7265199165823875,"sway_speed":16.041148376962482},"pineapple":{"progress":16662,"signal":"advance","speed":72,"has_moved":false,"sway":-15.339706439140116,"sway_speed":1.525870099264739},"is_nosing":true,"ticks_since_bump":30},"is_in_unison":false},"revision":2}}}
{"words":"Fit one samba to each arm before helping others.Rev. 2 Figure 5 · Observed at 52.9 secondsFit one samba to each arm before helping others.head, shoulders, hips, left upper arm, left forearm, right upper arm, right thigh, right shinParrot pulse no. 79, which entered by the left hand.right forearmPineapple pulse no. 117, which entered by the right hand.left thigh, left shinPineapple pulse no. 116, which entered by the left foot.The parrot was trying to advance. The pineapple was advancing. The warden was calm.Return to the intersection","entry":{"edition":0,"panel":{"shot":{"tick":6343,"pose":{"pelvis":{"x":-32.25386063039028,"y":-91.47999089743219},"waist":{"x":-11.549208637687503,"y":-115.87911764125376},"chest":{"x":18.80609958367757,"y":-144.9059201311238},"head":{"x":44.4013821792917,"y":-170.21794372399557},"limbs":[{"root":{"x":3.6015839937456438,"y":-160.80631967564835},"joint":{"x":15.542551817091413,"y":-206.2641384469205},"tip":{"x":43.32487893658907,"y":-244.17379816347858}},{"root":{"x":34.010615173609494,"y":-129.00552058659923},"joint":{"x":78.99712780310611,"y":-142.61484391423534},"tip":{"x":109.78214706805142,"y":-178.12938444141867}},{"root":{"x":-41.403533159323366,"y":-99.24423539469572},"joint":{"x":-92.15509056972718,"y":-87.91818487306703},"tip":{"x":-144.13289866011058,"y":-86.39915027198877}},{"root":{"x":-23.10418810145719,"y":-83.71574640016865},"joint":{"x":22.752149718910587,"y":-59.19644213385008},"tip":{"x":31.858428477840626,"y":-8}}]},"tangle":71,"run_up":[{"pelvis":{"x":20.609685238155645,"y":-103.52814409713176},"waist":{"x":6.701347175805749,"y":-132.34754957926114},"chest":{"x":7.983925745180811,"y":-174.3279615854978},"head":{"x":-2.656042069891912,"y":-207.64978268491944},"limbs":[{"root":{"x":-14.005813877133635,"y":-174.99978845517046},"joint":{"x":-9.590487910311028,"y":-221.79193412735248},"tip":{"x":5.495204132895461,"y":-266.3050995458839}},{"root":{"x":29.973665367495258,"y":-173.65613471582515},"joint":{"x":10.534523183952121,"y":-216.44771976672033},"tip":{"x":-24.80626889226971,"y":-247.4320450849398}},{"root":{"x":9.802408182357127,"y":-98.31251732375054},"joint":{"x":-22.436489008901496,"y":-139.11268286130024},"tip":{"x":-27.336241964204103,"y":-190.88132608262683}},{"root":{"x":31.416962293954164,"y":-108.74377087051298},"joint":{"x":38.40140493843022,"y":-57.21496765380683},"tip":{"x":21.61191540376158,"y":-8}}]},{"pelvis":{"x":-10.61152275339412,"y":-107.50172581689642},"waist":{"x":-3.2692802241639027,"y":-138.64801732394366},"chest":{"x":27.475071888600556,"y":-167.26243350121968},"head":{"x":45.93601579973479,"y":-197.4006471119096},"limbs":[{"root":{"x":12.486568176694071,"y":-183.36661794123916},"joint":{"x":36.920932394315685,"y":-223.51586258270922},"tip":{"x":76.5471559494034,"y":-248.78961194370058}},{"root":{"x":42.46357560050705,"y":-151.1582490612002},"joint":{"x":82.0344957732437,"y":-176.51849899456843},"tip":{"x":107.78347292506403,"y":-215.83758056617987}},{"root":{"x":-22.291382068536834,"y":-110.25506676535775},"joint":{"x":-72.56103066015226,"y":-123.55778943688246},"tip":{"x":-118.76495781591855,"y":-147.4156417162609}},{"root":{"x":1.0683365617485965,"y":-104.7483848684351},"joint":{"x":27.089142644504797,"y":-59.72708267932024},"tip":{"x":32.409755154993434,"y":-8}}]}],"nerves":{"tremors":[{"touch":{"beat":{"school":"pineapple","number":117},"limb":"right_arm","at":{"x":612.3108349336178,"y":304.6539291260866},"radius":362.5},"reach":2,"age":3}],"holds":[{"touch":{"beat":{"school":"parrot","number":79},"limb":"left_arm","at":{"x":387.6312997398038,"y":348.31015132828134},"radius":287.5},"age":26},{"touch":{"beat":{"school":"parrot","number":79},"limb":"left_arm","at":{"x":387.6312997398038,"y":348.31015132828134},"radius":287.5},"age":34},{"touch":{"beat":{"school":"parrot","number":79},"limb":"left_arm","at":{"x":387.6312997398038,"y":348.31015132828134},"radius":287.5},"age":26},{"touch":{"beat":{"school":"parrot","number":79},"limb":"left_arm","at":{"x":387.6312997398038,"y":348.31015132828134},"radius":287.5},"age":42},{"touch":{"beat":{"school":"parrot","number":79},"limb":"left_arm","at":{"x":387.6312997398038,"y":348.31015132828134},"radius":287.5},"age":50},{"touch":{"beat":{"school":"parrot","number":79},"limb":"left_arm","at":{"x":387.6312997398038,"y":348.31015132828134},"radius":287.5},"age":26},{"touch":{"beat":{"school":"pineapple","number":117},"limb":"right_arm","at":{"x":612.3108349336178,"y":304.6539291260866},"radius":362.5},"age":2},{"touch":{"beat":{"school":"pineapple","number":116},"limb":"left_leg","at":{"x":560.877131909335,"y":449.02708363522083},"radius":345},"age":54},{"touch":{"beat":{"school":"pineapple","number":116},"limb":"left_leg","at":{"x":560.877131909335,"y":449.02708363522083},"radius":345},"age":62},{"touch":{"beat":{"school":"parrot","number":79},"limb":"left_arm","at":{"x":387.6312997398038,"y":348.31015132828134},"radius":287.5},"age":18},{"touch":{"beat":{"school":"parrot","number":79},"limb":"left_arm","at":{"x":387.6312997398038,"y":348.31015132828134},"radius":287.5},"age":10}]},"stance":"upright","topple":0,"traffic":{"parrot":{"progress":21000,"signal":"advance","speed":72,"has_moved":false,"sway":-1.553968825722392,"sway_speed":-31.36809308148402},"pineapple":{"progress":5883,"signal":"advance","speed":72,"has_moved":true,"sway":-6.926223121793679,"sway_speed":6.621894696635735},"is_nosing":false,"ticks_since_bump":381},"is_in_unison":false},"revision":2}}}
{"words":"Legs may have shifted during the parade.Rev. 3 Figure 6 · Observed at 41.2 secondsLegs may have shifted during the parade.head, shoulders, hips, left upper arm, left forearm, right upper arm, right forearm, left thigh, left shin, right thighParrot pulse no. 61, which entered by the left hand.right shinPineapple pulse no. 90, which entered by the right foot.The parrot was trying to advance. The pineapple was reversing. The warden was calm.Return to the intersection","entry":{"edition":0,"panel":{"shot":{"tick":4941,"pose":{"pelvis":{"x":-30.781015773246573,"y":-86.67199133866751},"waist":{"x":-10.870921398887017,"y":-111.72370070158516},"chest":{"x":10.244466189211717,"y":-148.0299041247519},"head":{"x":31.18423688482352,"y":-177.21233767314794},"limbs":[{"root":{"x":-8.773068937208969,"y":-159.09034524232746},"joint":{"x":-23.609568204546804,"y":-203.6871869409308},"tip":{"x":-60.4690910762439,"y":-232.84838673913592}},{"root":{"x":29.262001315632407,"y":-136.9694630071764},"joint":{"x":65.41326416766886,"y":-106.93471322957762},"tip":{"x":92.20345858964609,"y":-145.55187887948853}},{"root":{"x":-40.175406784340694,"y":-94.13827672905234},"joint":{"x":-11.211898408762917,"y":-50.95129741146362},"tip":{"x":18.09997718240316,"y":-8}},{"root":{"x":-21.38662476215245,"y":-79.20570594828268},"joint":{"x":20.172004735320215,"y":-110.46079056329843},"tip":{"x":54.101338998950965,"y":-149.8663774314928}}]},"tangle":77,"run_up":[{"pelvis":{"x":14.248851671288925,"y":-106.89470003970769},"waist":{"x":4.1331025115725915,"y":-137.25374513236002},"chest":{"x":9.261516800623992,"y":-178.93946651126691},"head":{"x":2.840768971013464,"y":-213.51706905545595},"limbs":[{"root":{"x":-12.573861064517704,"y":-181.62577875791288},"joint":{"x":-26.19161852514492,"y":-226.60973902980905},"tip":{"x":-66.67927344929683,"y":-250.47917133857578}},{"root":{"x":31.096894665765685,"y":-176.25315426462095},"joint":{"x":64.1072950916181,"y":-209.70929665618908},"tip":{"x":110.97272522836326,"y":-206.15522039112966}},{"root":{"x":2.864209761544296,"y":-103.10129410481406},"joint":{"x":-38.267345180050974,"y":-71.28627896908719},"tip":{"x":-22.64335233056927,"y":-21.688992274759414}},{"root":{"x":25.633493581033555,"y":-110.68810597460131},"joint":{"x":14.042849126722576,"y":-59.99632201374874},"tip":{"x":14.661312579602868,"y":-8}}]},{"pelvis":{"x":-25.023405947848925,"y":-75.62970465733376},"waist":{"x":-8.408694220502927,"y":-102.9784039722407},"chest":{"x":20.017714647643658,"y":-133.89667169313603},"head":{"x":42.05402998246949,"y":-162.28518386008838},"limbs":[{"root":{"x":3.8224315557461104,"y":-148.78669538597472},"joint":{"x":-13.50870931377385,"y":-192.47458336606428},"tip":{"x":-53.966278805322496,"y":-216.39497363956343}},{"root":{"x":36.21299773954121,"y":-119.00664800029733},"joint":{"x":75.37798904949351,"y":-93.023894957339},"tip":{"x":121.14448445700356,"y":-82.32679730823986}},{"root":{"x":-35.27916819093903,"y":-81.86022155508851},"joint":{"x":-37.52568338476015,"y":-29.908771435925033},"tip":{"x":9.633681901133976,"y":-8}},{"root":{"x":-14.767643704758822,"y":-69.39918775957901},"joint":{"x":29.612058800294005,"y":-42.29859725746987},"tip":{"x":74.78629374230268,"y":-16.54420933222103}}]}],"nerves":{"tremors":[{"touch":{"beat":{"school":"pineapple","number":90},"limb":"right_leg","at":{"x":561.2478803772136,"y":327},"radius":400},"reach":0,"age":16}],"holds":[{"touch":{"beat":{"school":"parrot","number":61},"limb":"left_arm","at":{"x":368.6598091837451,"y":226.18676479656105},"radius":287.5},"age":31},{"touch":{"beat":{"school":"parrot","number":61},"limb":"left_arm","at":{"x":368.6598091837451,"y":226.18676479656105},"radius":287.5},"age":39},{"touch":{"beat":{"school":"parrot","number":61},"limb":"left_arm","at":{"x":368.6598091837451,"y":226.18676479656105},"radius":287.5},"age":31},{"touch":{"beat":{"school":"parrot","number":61},"limb":"left_arm","at":{"x":368.6598091837451,"y":226.18676479656105},"radius":287.5},"age":47},{"touch":{"beat":{"school":"parrot","number":61},"limb":"left_arm","at":{"x":368.6598091837451,"y":226.18676479656105},"radius":287.5},"age":55},{"touch":{"beat":{"school":"parrot","number":61},"limb":"left_arm","at":{"x":368.6598091837451,"y":226.18676479656105},"radius":287.5},"age":31},{"touch":{"beat":{"school":"parrot","number":61},"limb":"left_arm","at":{"x":368.6598091837451,"y":226.18676479656105},"radius":287.5},"age":23},{"touch":{"beat":{"school":"parrot","number":61},"limb":"left_arm","at":{"x":368.6598091837451,"y":226.18676479656105},"radius":287.5},"age":23},{"touch":{"beat":{"school":"parrot","number":61},"limb":"left_arm","at":{"x":368.6598091837451,"y":226.18676479656105},"radius":287.5},"age":15},{"touch":{"beat":{"school":"parrot","number":61},"limb":"left_arm","at":{"x":368.6598091837451,"y":226.18676479656105},"radius":287.5},"age":23},{"touch":{"beat":{"school":"pineapple","number":90},"limb":"right_leg","at":{"x":561.2478803772136,"y":327},"radius":400},"age":15}]},"stance":"upright","topple":0,"traffic":{"parrot":{"progress":21000,"signal":"advance","speed":72,"has_moved":false,"sway":-1.4522528025054937,"sway_speed":-20.460874735964122},"pineapple":{"progress":5504,"signal":"back_up","speed":72,"has_moved":true,"sway":5.866564007966786,"sway_speed":70.64732386021278},"is_nosing":false,"ticks_since_bump":62},"is_in_unison":false},"revision":3}}}
{"words":"Wave both floats on. There is plenty of room.Rev. 3 Figure 7 · Observed at 68.2 secondsWave both floats on. There is plenty of room.head, right upper armPineapple pulse no. 150, which entered by the left hand.shoulders, left upper arm, left forearmParrot pulse no. 104, which entered by the left hand.hips, left thigh, left shinParrot pulse no. 103, which entered by the left foot.right forearmPineapple pulse no. 148, which entered by the right hand.right thigh, right shinPineapple pulse no. 149, which entered by the right foot.The parrot was trying to advance. The pineapple was advancing. The warden was calm.Return to the intersection","entry":{"edition":0,"panel":{"shot":{"tick":8182,"pose":{"pelvis":{"x":-22.195078299764923,"y":-75.3763251863744},"waist":{"x":-7.298454548305674,"y":-103.69752927107851},"chest":{"x":8.709851248595044,"y":-142.52708174741946},"head":{"x":23.91142088240544,"y":-175.13984893519466},"limbs":[{"root":{"x":-11.62943814377402,"y":-150.91238478389124},"joint":{"x":23.821703784662407,"y":-181.7703908110126},"tip":{"x":69.8501228791705,"y":-191.27747425759713}},{"root":{"x":29.049140640964108,"y":-134.14177871094765},"joint":{"x":56.52416584338624,"y":-172.2747433232915},"tip":{"x":14.198851250760256,"y":-192.70921773873076}},{"root":{"x":-32.81552983152896,"y":-80.96255909317162},"joint":{"x":-5.412639137157033,"y":-36.76887649495059},"tip":{"x":37.90423684920975,"y":-8}},{"root":{"x":-11.574626768000886,"y":-69.79009127957718},"joint":{"x":5.184457023581448,"y":-20.564761311493456},"tip":{"x":-46.311240100157065,"y":-13.340276711178468}}]},"tangle":78,"run_up":[{"pelvis":{"x":-23.29259840905464,"y":-81.12976905637944},"waist":{"x":-7.72218169202211,"y":-109.0862016481454},"chest":{"x":17.97347715742083,"y":-142.3086807292291},"head":{"x":39.62651445031817,"y":-171.06693408068622},"limbs":[{"root":{"x":0.5712262101865111,"y":-155.7683115551278},"joint":{"x":30.53753859633386,"y":-119.56029970725314},"tip":{"x":75.08203138549393,"y":-104.56736263153425}},{"root":{"x":35.37572810465515,"y":-128.8490499033304},"joint":{"x":57.45510433356107,"y":-170.34002657708956},"tip":{"x":12.762497870899786,"y":-184.88550448514354}},{"root":{"x":-33.776260630966874,"y":-86.96867532526664},"joint":{"x":-11.516810532593116,"y":-39.9738151667556},"tip":{"x":29.491422100405703,"y":-8}},{"root":{"x":-12.808936187142406,"y":-75.29086278749224},"joint":{"x":3.0066921661867845,"y":-25.754352012212863},"tip":{"x":-47.99086465455909,"y":-15.593190744188604}}]},{"pelvis":{"x":-22.983462471718422,"y":-75.70609708545389},"waist":{"x":-7.601945005046215,"y":-103.76690463659999},"chest":{"x":16.267736026024508,"y":-138.3246581439526},"head":{"x":34.43940646953372,"y":-169.3439282433397},"limbs":[{"root":{"x":-1.8339443825887685,"y":-150.827824398323},"joint":{"x":-48.083362079276924,"y":-159.19390847136867},"tip":{"x":-92.15481429738779,"y":-175.52507803716438}},{"root":{"x":34.369416434637785,"y":-125.82149188958223},"joint":{"x":28.365436848929708,"y":-172.43642757691748},"tip":{"x":-16.510373252201592,"y":-158.4664000978034}},{"root":{"x":-33.50626530339821,"y":-81.47416613545597},"joint":{"x":-6.625075710571899,"y":-36.961228172718364},"tip":{"x":36.56343274628203,"y":-8}},{"root":{"x":-12.460659640038635,"y":-69.93802803545181},"joint":{"x":6.08893338174423,"y":-21.359096401190605},"tip":{"x":-44.887113846202155,"y":-11.090571238628087}}]}],"nerves":{"tremors":[{"touch":{"beat":{"school":"pineapple","number":150},"limb":"left_arm","at":{"x":585.5173725596217,"y":358.3766333303216},"radius":355},"reach":4,"age":32},{"touch":{"beat":{"school":"parrot","number":104},"limb":"left_arm","at":{"x":423.8074153992285,"y":385.71071852340725},"radius":327.5},"reach":5,"age":17}],"holds":[{"touch":{"beat":{"school":"pineapple","number":150},"limb":"left_arm","at":{"x":585.5173725596217,"y":358.3766333303216},"radius":355},"age":7},{"touch":{"beat":{"school":"parrot","number":104},"limb":"left_arm","at":{"x":423.8074153992285,"y":385.71071852340725},"radius":327.5},"age":0},{"touch":{"beat":{"school":"parrot","number":103},"limb":"left_leg","at":{"x":398.8485959258564,"y":423.33007857032317},"radius":307.5},"age":80},{"touch":{"beat":{"school":"parrot","number":104},"limb":"left_arm","at":{"x":423.8074153992285,"y":385.71071852340725},"radius":327.5},"age":8},{"touch":{"beat":{"school":"parrot","number":104},"limb":"left_arm","at":{"x":423.8074153992285,"y":385.71071852340725},"radius":327.5},"age":16},{"touch":{"beat":{"school":"pineapple","number":150},"limb":"left_arm","at":{"x":585.5173725596217,"y":358.3766333303216},"radius":355},"age":7},{"touch":{"beat":{"school":"pineapple","number":148},"limb":"right_arm","at":{"x":607.3323894770516,"y":270.0080778157324},"radius":390},"age":129},{"touch":{"beat":{"school":"parrot","number":103},"limb":"left_leg","at":{"x":398.8485959258564,"y":423.33007857032317},"radius":307.5},"age":88},{"touch":{"beat":{"school":"parrot","number":103},"limb":"left_leg","at":{"x":398.8485959258564,"y":423.33007857032317},"radius":307.5},"age":96},{"touch":{"beat":{"school":"pineapple","number":149},"limb":"right_leg","at":{"x":517.6608873979932,"y":470.89713627218316},"radius":382.5},"age":68},{"touch":{"beat":{"school":"pineapple","number":149},"limb":"right_leg","at":{"x":517.6608873979932,"y":470.89713627218316},"radius":382.5},"age":76}]},"stance":"upright","topple":0,"traffic":{"parrot":{"progress":21000,"signal":"advance","speed":42,"has_moved":false,"sway":-0.07838213479494145,"sway_speed":-0.5120780018103012},"pineapple":{"progress":1764,"signal":"advance","speed":72,"has_moved":true,"sway":-2.470613126985026,"sway_speed":-16.213296682885105},"is_nosing":false,"ticks_since_bump":611},"is_in_unison":false},"revision":3}}}
{"words":"Send both floats back, as you always intended.Rev. 3 Figure 8 · Observed at 89.3 secondsSend both floats back, as you always intended.head, shoulders, left upper arm, left forearmParrot pulse no. 141, which entered by the left hand.hips, left thigh, left shin, right thigh, right shinPineapple pulse no. 192, which entered by the right hand.right upper arm, right forearmPineapple pulse no. 193, which entered by the right hand.The parrot was trying to reverse. The pineapple was reversing. The warden was calm.Return to the intersection","entry":{"edition":0,"panel":{"shot":{"tick":10717,"pose":{"pelvis":{"x":-32.88785303219084,"y":-57.024895835876514},"waist":{"x":-11.847714101370293,"y":-81.13532000824995},"chest":{"x":4.629696788479109,"y":-119.76814193944044},"head":{"x":2.3637896556527114,"y":-153.77056290353207},"limbs":[{"root":{"x":-15.606543270715907,"y":-128.39916669126632},"joint":{"x":-61.30925516091047,"y":-117.43275771285096},"tip":{"x":-92.39043517331706,"y":-82.17711633396839}},{"root":{"x":24.865936847674128,"y":-111.13711718761456},"joint":{"x":50.48249088440716,"y":-71.73163331438778},"tip":{"x":96.75557295164589,"y":-79.96582277046602}},{"root":{"x":-41.92926209683088,"y":-64.91494793493422},"joint":{"x":-26.632622909401768,"y":-15.215724303476875},"tip":{"x":24.864302462664988,"y":-8}},{"root":{"x":-23.846443967550798,"y":-49.13484373681881},"joint":{"x":11.613202653729864,"y":-87.16921584276923},"tip":{"x":43.527978411674056,"y":-128.22341280629706}}]},"tangle":63,"run_up":[{"pelvis":{"x":-19.454824604990186,"y":-103.6760438981887},"waist":{"x":-6.2769332259745205,"y":-132.83668824639994},"chest":{"x":19.969569851748528,"y":-165.6257272105275},"head":{"x":21.999310783405882,"y":-198.36253268815256},"limbs":[{"root":{"x":2.7943589657769543,"y":-179.3738954893348},"joint":{"x":-43.36432121605654,"y":-170.520859633132},"tip":{"x":-76.36344261909802,"y":-137.05359224203283}},{"root":{"x":37.1447807377201,"y":-151.8775589317202},"joint":{"x":73.50381160594245,"y":-122.0946632645146},"tip":{"x":73.82061693948421,"y":-75.09573099599768}},{"root":{"x":-30.390066235569407,"y":-108.61775316531957},"joint":{"x":-44.03710640815754,"y":-58.44048446197377},"tip":{"x":-71.09197782190037,"y":-14.03289577731492}},{"root":{"x":-8.519582974410968,"y":-98.73433463105782},"joint":{"x":25.41045404246387,"y":-59.32935286436361},"tip":{"x":17.085939971021187,"y":-8}}]},{"pelvis":{"x":-43.339436983486934,"y":-80.70026395091438},"waist":{"x":-17.39379486045234,"y":-99.43055105024665},"chest":{"x":1.6680496808944518,"y":-136.85575756512813},"head":{"x":0.31047377510556995,"y":-170.56406142272016},"limbs":[{"root":{"x":-17.93562992213871,"y":-146.84053327726218},"joint":{"x":-64.1216918224928,"y":-138.1314755706753},"tip":{"x":-98.75951527284215,"y":-106.36323377761364}},{"root":{"x":21.271729283927613,"y":-126.8709818529941},"joint":{"x":62.15270777347376,"y":-103.68163952214597},"tip":{"x":93.43537398987961,"y":-68.60465569524118}},{"root":{"x":-50.36329464573654,"y":-90.42987974705235},"joint":{"x":-31.576887114825315,"y":-41.94203702248352},"tip":{"x":7.817758749357271,"y":-8}},{"root":{"x":-36.31557932123733,"y":-70.9706481547764},"joint":{"x":-0.7514202808841617,"y":-108.90731368764138},"tip":{"x":45.49958958682305,"y":-132.6737624382909}}]}],"nerves":{"tremors":[{"touch":{"beat":{"school":"pineapple","number":193},"limb":"right_arm","at":{"x":573.3683797502422,"y":406.9948179744573},"radius":345},"reach":7,"age":20}],"holds":[{"touch":{"beat":{"school":"parrot","number":141},"limb":"left_arm","at":{"x":377.7765894287844,"y":329.58300385191353},"radius":275},"age":49},{"touch":{"beat":{"school":"parrot","number":141},"limb":"left_arm","at":{"x":377.7765894287844,"y":329.58300385191353},"radius":275},"age":57},{"touch":{"beat":{"school":"pineapple","number":192},"limb":"right_arm","at":{"x":592.6201873127077,"y":291.5908997050944},"radius":387.5},"age":41},{"touch":{"beat":{"school":"parrot","number":141},"limb":"left_arm","at":{"x":377.7765894287844,"y":329.58300385191353},"radius":275},"age":65},{"touch":{"beat":{"school":"parrot","number":141},"limb":"left_arm","at":{"x":377.7765894287844,"y":329.58300385191353},"radius":275},"age":73},{"touch":{"beat":{"school":"pineapple","number":193},"limb":"right_arm","at":{"x":573.3683797502422,"y":406.9948179744573},"radius":345},"age":11},{"touch":{"beat":{"school":"pineapple","number":193},"limb":"right_arm","at":{"x":573.3683797502422,"y":406.9948179744573},"radius":345},"age":19},{"touch":{"beat":{"school":"pineapple","number":192},"limb":"right_arm","at":{"x":592.6201873127077,"y":291.5908997050944},"radius":387.5},"age":33},{"touch":{"beat":{"school":"pineapple","number":192},"limb":"right_arm","at":{"x":592.6201873127077,"y":291.5908997050944},"radius":387.5},"age":25},{"touch":{"beat":{"school":"pineapple","number":192},"limb":"right_arm","at":{"x":592.6201873127077,"y":291.5908997050944},"radius":387.5},"age":33},{"touch":{"beat":{"school":"pineapple","number":192},"limb":"right_arm","at":{"x":592.6201873127077,"y":291.5908997050944},"radius":387.5},"age":25}]},"stance":"upright","topple":0,"traffic":{"parrot":{"progress":0,"signal":"back_up","speed":72,"has_moved":false,"sway":3.2472552944504165,"sway_speed":-47.04042979520473},"pineapple":{"progress":90,"signal":"back_up","speed":60,"has_moved":true,"sway":4.771458131787432,"sway_speed":9.651275263438729},"is_nosing":false,"ticks_since_bump":182},"is_in_unison":false},"revision":3}}}
{"words":"Insert parrot into pineapple until it clicks.Rev. 2 Figure 9 · Observed at 55.9 secondsInsert parrot into pineapple until it clicks.head, hips, right upper arm, right forearm, left thigh, left shin, right thigh, right shinPineapple pulse no. 123, which entered by the right hand.shoulders, left upper arm, left forearmParrot pulse no. 84, which entered by the left hand.The parrot was reversing. The pineapple was advancing. The warden was calm.Return to the intersection","entry":{"edition":0,"panel":{"shot":{"tick":6707,"pose":{"pelvis":{"x":32.41875020427693,"y":-29.80311459268365},"waist":{"x":11.626460597537967,"y":-54.12760210854911},"chest":{"x":0.8001914851215908,"y":-94.70828590152553},"head":{"x":-15.511910046917222,"y":-126.3342712806531},"limbs":[{"root":{"x":-20.456357168342247,"y":-89.03738303311695},"joint":{"x":-66.88856099967936,"y":-96.32095683758712},"tip":{"x":-107.12849247031458,"y":-120.60568280348141}},{"root":{"x":22.05674013858543,"y":-100.3791887699341},"joint":{"x":19.27757789842766,"y":-147.29694934354717},"tip":{"x":-19.783252819442815,"y":-173.43602935088228}},{"root":{"x":23.297067385827383,"y":-22.006005990156538},"joint":{"x":-8.746714735507432,"y":-62.959589805989104},"tip":{"x":-42.5108999933657,"y":-102.50677420479335}},{"root":{"x":41.54043302272648,"y":-37.60022319521076},"joint":{"x":-1.2126579391409038,"y":-8},"tip":{"x":-38.08639941333684,"y":-44.66506770338986}}]},"tangle":97,"run_up":[{"pelvis":{"x":-4.237416944313873,"y":-97.13203468058941},"waist":{"x":-1.2833537540682576,"y":-128.9953915449883},"chest":{"x":-6.313843225541752,"y":-170.69304346541895},"head":{"x":-5.116393419931674,"y":-206.46159876488764},"limbs":[{"root":{"x":-28.155470421957812,"y":-168.0580251708376},"joint":{"x":-53.53286999822771,"y":-207.61794921963144},"tip":{"x":-87.56068868333074,"y":-240.038738160275}},{"root":{"x":15.527783970874307,"y":-173.3280617600003},"joint":{"x":2.6908425501917765,"y":-218.54103484253454},"tip":{"x":-43.64804036467031,"y":-226.39647437210277}},{"root":{"x":-16.186175768463457,"y":-98.23980837693152},"joint":{"x":-20.5306505350136,"y":-46.42161138974555},"tip":{"x":14.509038079689802,"y":-8}},{"root":{"x":7.711341879835711,"y":-96.0242609842473},"joint":{"x":58.952331136643494,"y":-104.87643698699989},"tip":{"x":110.88837233260861,"y":-107.45473582363881}}]},{"pelvis":{"x":31.31822205327164,"y":-101.3895417635947},"waist":{"x":11.11589519118106,"y":-126.20618918739581},"chest":{"x":-4.018200880596691,"y":-165.38474373054098},"head":{"x":-21.798546406365084,"y":-196.45139944844556},"limbs":[{"root":{"x":-24.54030087938702,"y":-157.45736007389547},"joint":{"x":-54.614511717720774,"y":-193.575801934688},"tip":{"x":-89.66704761147659,"y":-224.88585986208506}},{"root":{"x":16.503899118193637,"y":-173.31212738718645},"joint":{"x":1.6954298238126118,"y":-217.9182843294447},"tip":{"x":-43.37465136972637,"y":-231.24824236418}},{"root":{"x":22.01197926934623,"y":-93.81366919031073},"joint":{"x":-29.798889604666943,"y":-98.24468109729236},"tip":{"x":-72.41235795025419,"y":-68.44380333237352}},{"root":{"x":40.62446483719705,"y":-108.96541433687868},"joint":{"x":40.26450232027353,"y":-56.96666024616598},"tip":{"x":22.764039916766905,"y":-8}}]}],"nerves":{"tremors":[{"touch":{"beat":{"school":"parrot","number":84},"limb":"left_arm","at":{"x":405.0498124905206,"y":260.7219749713562},"radius":312.5},"reach":2,"age":19}],"holds":[{"touch":{"beat":{"school":"pineapple","number":123},"limb":"right_arm","at":{"x":625.0357878837067,"y":345.08095598999626},"radius":330},"age":34},{"touch":{"beat":{"school":"parrot","number":84},"limb":"left_arm","at":{"x":405.0498124905206,"y":260.7219749713562},"radius":312.5},"age":2},{"touch":{"beat":{"school":"pineapple","number":123},"limb":"right_arm","at":{"x":625.0357878837067,"y":345.08095598999626},"radius":330},"age":34},{"touch":{"beat":{"school":"parrot","number":84},"limb":"left_arm","at":{"x":405.0498124905206,"y":260.7219749713562},"radius":312.5},"age":10},{"touch":{"beat":{"school":"parrot","number":84},"limb":"left_arm","at":{"x":405.0498124905206,"y":260.7219749713562},"radius":312.5},"age":18},{"touch":{"beat":{"school":"pineapple","number":123},"limb":"right_arm","at":{"x":625.0357878837067,"y":345.08095598999626},"radius":330},"age":50},{"touch":{"beat":{"school":"pineapple","number":123},"limb":"right_arm","at":{"x":625.0357878837067,"y":345.08095598999626},"radius":330},"age":58},{"touch":{"beat":{"school":"pineapple","number":123},"limb":"right_arm","at":{"x":625.0357878837067,"y":345.08095598999626},"radius":330},"age":26},{"touch":{"beat":{"school":"pineapple","number":123},"limb":"right_arm","at":{"x":625.0357878837067,"y":345.08095598999626},"radius":330},"age":18},{"touch":{"beat":{"school":"pineapple","number":123},"limb":"right_arm","at":{"x":625.0357878837067,"y":345.08095598999626},"radius":330},"age":26},{"touch":{"beat":{"school":"pineapple","number":123},"limb":"right_arm","at":{"x":625.0357878837067,"y":345.08095598999626},"radius":330},"age":18}]},"stance":"upright","topple":0,"traffic":{"parrot":{"progress":20994,"signal":"back_up","speed":3,"has_moved":true,"sway":0.4795048591348304,"sway_speed":5.883454413928344},"pineapple":{"progress":8006,"signal":"advance","speed":72,"has_moved":true,"sway":-3.8838615954197544,"sway_speed":-16.974597935209818},"is_nosing":true,"ticks_since_bump":124},"is_in_unison":false},"revision":2}}}
{"words":"Adopt the brace position. Continue to direct traffic. Figure 10 · Observed at 27.4 secondsAdopt the brace position. Continue to direct traffic.head, hips, right thigh, right shinPineapple pulse no. 58, which entered by the right foot.shoulders, right upper arm, right forearmPineapple pulse no. 59, which entered by the right hand.left upper armParrot pulse no. 39, which entered by the left hand.left forearmPineapple pulse no. 60, which entered by the left hand.left thigh, left shinParrot pulse no. 40, which entered by the left foot.The parrot was advancing. The pineapple was waiting. The warden was calm.Return to the intersection","entry":{"edition":0,"panel":{"shot":{"tick":3294,"pose":{"pelvis":{"x":-0.6895761779498315,"y":-121.37430313821082},"waist":{"x":28.831935074177224,"y":-109.02600878674123},"chest":{"x":69.66459693915064,"y":-99.19271203434197},"head":{"x":103.27502303858256,"y":-86.66399077757},"limbs":[{"root":{"x":74.81537142850263,"y":-120.58124920170899},"joint":{"x":116.45820403463924,"y":-142.3728643905215},"tip":{"x":159.51679517116375,"y":-161.21318629163596}},{"root":{"x":64.51382244979862,"y":-77.80417486697493},"joint":{"x":105.29289312452778,"y":-54.43608990253156},"tip":{"x":112.55165021951349,"y":-8}},{"root":{"x":3.9410342038512622,"y":-132.44486985775848},"joint":{"x":-47.843986157645105,"y":-137.16839250080858},"tip":{"x":-81.58148941798963,"y":-97.59844337576871}},{"root":{"x":-5.320186559750925,"y":-110.30373641866316},"joint":{"x":-54.50501459270873,"y":-93.42615687157266},"tip":{"x":-83.46403316575183,"y":-136.61614695360606}}]},"tangle":114,"run_up":[{"pelvis":{"x":-16.023884624915542,"y":-95.46583560906338},"waist":{"x":3.671108632373671,"y":-120.68700212838465},"chest":{"x":39.92598680363496,"y":-141.89039357378795},"head":{"x":69.99702553581432,"y":-161.63854779990936},"limbs":[{"root":{"x":28.81944842747133,"y":-160.88104404444863},"joint":{"x":43.232717820541076,"y":-205.61646251128315},"tip":{"x":71.84414093185026,"y":-242.90434884914953}},{"root":{"x":51.0325251797986,"y":-122.89974310312726},"joint":{"x":40.70403638932929,"y":-77.04865457400781},"tip":{"x":24.17317563616189,"y":-33.05171555821502}},{"root":{"x":-25.481822069661018,"y":-102.85145808054683},"joint":{"x":-19.37975244031521,"y":-51.21073048847455},"tip":{"x":9.548309552366149,"y":-8}},{"root":{"x":-6.565947180170063,"y":-88.08021313757993},"joint":{"x":-7.33111777202068,"y":-36.085843115765385},"tip":{"x":-57.65473269817384,"y":-22.988752569989373}}]},{"pelvis":{"x":-13.107790276306163,"y":-86.4715635832653},"waist":{"x":16.77583059815689,"y":-97.91574129209855},"chest":{"x":58.41424204351564,"y":-103.41507691624601},"head":{"x":93.63990783902057,"y":-110.62181395332178},"limbs":[{"root":{"x":55.533637668962214,"y":-125.2256733876244},"joint":{"x":75.90813624763788,"y":-167.57989168601284},"tip":{"x":109.15428945772418,"y":-200.80177147526422}},{"root":{"x":61.29484641806907,"y":-81.60448044486762},"joint":{"x":37.351846567384,"y":-41.16028731222996},"tip":{"x":4.0442596633412435,"y":-8}},{"root":{"x":-17.399356917118638,"y":-97.67792141118893},"joint":{"x":-49.7520453829122,"y":-56.967928178134855},"tip":{"x":-95.44816598003766,"y":-32.151309504895636}},{"root":{"x":-8.816223635493689,"y":-75.26520575534164},"joint":{"x":-34.360045706515834,"y":-29.97157315644357},"tip":{"x":-84.50525077297596,"y":-43.73596231261982}}]}],"nerves":{"tremors":[{"touch":{"beat":{"school":"pineapple","number":59},"limb":"right_arm","at":{"x":527.1363688953833,"y":552.1215399996595},"radius":370},"reach":6,"age":23},{"touch":{"beat":{"school":"parrot","number":40},"limb":"left_leg","at":{"x":407.1329987394838,"y":556.2064041868895},"radius":380},"reach":3,"age":15},{"touch":{"beat":{"school":"pineapple","number":60},"limb":"left_arm","at":{"x":650.1690401075841,"y":397.19391598071354},"radius":280},"reach":7,"age":6}],"holds":[{"touch":{"beat":{"school":"pineapple","number":58},"limb":"right_leg","at":{"x":588.4383035622725,"y":575},"radius":310},"age":67},{"touch":{"beat":{"school":"pineapple","number":59},"limb":"right_arm","at":{"x":527.1363688953833,"y":552.1215399996595},"radius":370},"age":6},{"touch":{"beat":{"school":"pineapple","number":58},"limb":"right_leg","at":{"x":588.4383035622725,"y":575},"radius":310},"age":83},{"touch":{"beat":{"school":"parrot","number":39},"limb":"left_arm","at":{"x":467.65164844446906,"y":548.0003087024977},"radius":422.5},"age":67},{"touch":{"beat":{"school":"pineapple","number":60},"limb":"left_arm","at":{"x":650.1690401075841,"y":397.19391598071354},"radius":280},"age":5},{"touch":{"beat":{"school":"pineapple","number":59},"limb":"right_arm","at":{"x":527.1363688953833,"y":552.1215399996595},"radius":370},"age":14},{"touch":{"beat":{"school":"pineapple","number":59},"limb":"right_arm","at":{"x":527.1363688953833,"y":552.1215399996595},"radius":370},"age":22},{"touch":{"beat":{"school":"parrot","number":40},"limb":"left_leg","at":{"x":407.1329987394838,"y":556.2064041868895},"radius":380},"age":6},{"touch":{"beat":{"school":"parrot","number":40},"limb":"left_leg","at":{"x":407.1329987394838,"y":556.2064041868895},"radius":380},"age":14},{"touch":{"beat":{"school":"pineapple","number":58},"limb":"right_leg","at":{"x":588.4383035622725,"y":575},"radius":310},"age":91},{"touch":{"beat":{"school":"pineapple","number":58},"limb":"right_leg","at":{"x":588.4383035622725,"y":575},"radius":310},"age":99}]},"stance":"lying","topple":88,"traffic":{"parrot":{"progress":19931,"signal":"advance","speed":72,"has_moved":true,"sway":-4.818456891180703,"sway_speed":-10.752955345536392},"pineapple":{"progress":1908,"signal":"wait","speed":0,"has_moved":false,"sway":1.433808255745996,"sway_speed":-15.848356763407901},"is_nosing":false,"ticks_since_bump":462},"is_in_unison":false},"revision":1}}}
{"words":"Return warden to the upright position. Figure 11 · Observed at 29.4 secondsReturn warden to the upright position.head, shoulders, left upper arm, left forearm, right upper arm, right forearmPineapple pulse no. 64, which entered by the right hand.hips, right thigh, right shinParrot pulse no. 43, which entered by the right foot.left thigh, left shinParrot pulse no. 42, which entered by the left foot.The parrot was trying to advance. The pineapple was advancing. The warden was calm.Return to the intersection","entry":{"edition":0,"panel":{"shot":{"tick":3534,"pose":{"pelvis":{"x":16.856722203937093,"y":-41.68573855632096},"waist":{"x":23.58223632010396,"y":-72.9709980226134},"chest":{"x":57.58683192587733,"y":-97.6223159932173},"head":{"x":90.50793575101898,"y":-110.78964424055462},"limbs":[{"root":{"x":44.674236798418136,"y":-115.43424702481288},"joint":{"x":85.51654778376923,"y":-138.69162506654123},"tip":{"x":101.91978111159527,"y":-182.73630620277945}},{"root":{"x":70.49942705333652,"y":-79.81038496162174},"joint":{"x":23.5317455034071,"y":-78.06771751646195},"tip":{"x":28.023081324732278,"y":-31.282806460224162}},{"root":{"x":5.124749904077431,"y":-44.20780634988354},"joint":{"x":-27.281115800065635,"y":-84.8754823096067},"tip":{"x":-58.37915932171981,"y":-43.199209814033104}},{"root":{"x":28.58869450379676,"y":-39.163670762758386},"joint":{"x":-13.038527654190169,"y":-8},"tip":{"x":-57.45568586179967,"y":-35.03915784117893}}]},"tangle":75,"run_up":[{"pelvis":{"x":9.55429434885401,"y":-15.275155169901204},"waist":{"x":28.705179756771066,"y":-40.91191760381297},"chest":{"x":66.68836532777365,"y":-58.83613624448963},"head":{"x":94.61509223985233,"y":-80.82343976659621},"limbs":[{"root":{"x":57.29948889694302,"y":-78.73209059120526},"joint":{"x":57.08953877692841,"y":-125.73162166277135},"tip":{"x":103.4336527167934,"y":-133.5561410172628}},{"root":{"x":76.07724175860429,"y":-38.94018189777399},"joint":{"x":30.6100596503517,"y":-50.845447587165225},"tip":{"x":49.93019477036257,"y":-7.9999999999999964}},{"root":{"x":-0.059491563862901664,"y":-22.456737197870105},"joint":{"x":-11.067372696897415,"y":-73.27825383168361},"tip":{"x":-56.79136198718005,"y":-48.51302006775321}},{"root":{"x":19.16808026157092,"y":-8.093573141932303},"joint":{"x":-32.82528874391776,"y":-8.92398235376043},"tip":{"x":-77.76872619118654,"y":-35.07904745449067}}]},{"pelvis":{"x":14.04317466224008,"y":-18.270722794313265},"waist":{"x":26.84174088607372,"y":-47.59983295152985},"chest":{"x":65.90888763660436,"y":-63.01923776405432},"head":{"x":100.13230284329197,"y":-74.07106385408397},"limbs":[{"root":{"x":57.83205654432963,"y":-83.48298130004656},"joint":{"x":94.01070739094524,"y":-113.48473496410224},"tip":{"x":140.55801500528918,"y":-106.97718904758042}},{"root":{"x":73.98571872887908,"y":-42.55549422806208},"joint":{"x":49.44104863084851,"y":-82.63739999336775},"tip":{"x":24.067478607619652,"y":-43.07501957615446}},{"root":{"x":3.0447583532838616,"y":-23.07018512825088},"joint":{"x":-18.29681313416102,"y":-70.48892959124018},"tip":{"x":-58.564433586127755,"y":-37.58727700149402}},{"root":{"x":25.041590971196296,"y":-13.47126046037565},"joint":{"x":-26.669774404074257,"y":-8},"tip":{"x":-74.29406429365565,"y":-28.878865211335487}}]}],"nerves":{"tremors":[{"touch":{"beat":{"school":"parrot","number":43},"limb":"right_leg","at":{"x":424.196553220424,"y":554.676696058026},"radius":387.5},"reach":5,"age":17}],"holds":[{"touch":{"beat":{"school":"pineapple","number":64},"limb":"right_arm","at":{"x":663.0548210067589,"y":535.429836717562},"radius":232.5},"age":28},{"touch":{"beat":{"school":"pineapple","number":64},"limb":"right_arm","at":{"x":663.0548210067589,"y":535.429836717562},"radius":232.5},"age":36},{"touch":{"beat":{"school":"parrot","number":43},"limb":"right_leg","at":{"x":424.196553220424,"y":554.676696058026},"radius":387.5},"age":0},{"touch":{"beat":{"school":"pineapple","number":64},"limb":"right_arm","at":{"x":663.0548210067589,"y":535.429836717562},"radius":232.5},"age":28},{"touch":{"beat":{"school":"pineapple","number":64},"limb":"right_arm","at":{"x":663.0548210067589,"y":535.429836717562},"radius":232.5},"age":20},{"touch":{"beat":{"school":"pineapple","number":64},"limb":"right_arm","at":{"x":663.0548210067589,"y":535.429836717562},"radius":232.5},"age":44},{"touch":{"beat":{"school":"pineapple","number":64},"limb":"right_arm","at":{"x":663.0548210067589,"y":535.429836717562},"radius":232.5},"age":52},{"touch":{"beat":{"school":"parrot","number":42},"limb":"left_leg","at":{"x":405.4265048299849,"y":485.5503542244539},"radius":337.5},"age":106},{"touch":{"beat":{"school":"parrot","number":42},"limb":"left_leg","at":{"x":405.4265048299849,"y":485.5503542244539},"radius":337.5},"age":114},{"touch":{"beat":{"school":"parrot","number":43},"limb":"right_leg","at":{"x":424.196553220424,"y":554.676696058026},"radius":387.5},"age":8},{"touch":{"beat":{"school":"parrot","number":43},"limb":"right_leg","at":{"x":424.196553220424,"y":554.676696058026},"radius":387.5},"age":16}]},"stance":"rising","topple":39.40074761622325,"traffic":{"parrot":{"progress":21000,"signal":"advance","speed":72,"has_moved":false,"sway":-0.16770741169119774,"sway_speed":-0.4198859560133018},"pineapple":{"progress":972,"signal":"advance","speed":72,"has_moved":true,"sway":-1.0877880880387933,"sway_speed":-11.69521232700106},"is_nosing":false,"ticks_since_bump":702},"is_in_unison":false},"revision":1}}}
{"words":"You are now the samba. No further action is needed.Rev. 2 Figure 12 · Observed at 97.0 secondsYou are now the samba. No further action is needed.head, shoulders, left upper arm, left forearm, right upper arm, right forearmParrot pulse no. 156, which entered by the left hand.hips, left thigh, right thighPineapple pulse no. 207, which entered by the right foot.left shinParrot pulse no. 155, which entered by the left hand.right shinPineapple pulse no. 208, which entered by the right foot.The parrot was advancing. The pineapple was advancing. The warden was calm.Return to the intersection","entry":{"edition":0,"panel":{"shot":{"tick":11641,"pose":{"pelvis":{"x":-22.915634337699277,"y":-114.38927187048156},"waist":{"x":-7.575657527769367,"y":-142.47280995724714},"chest":{"x":6.3753586822666275,"y":-182.08807401931432},"head":{"x":14.572731467480235,"y":-217.03433986592313},"limbs":[{"root":{"x":-14.375493921673334,"y":-189.39574917695222},"joint":{"x":-18.364043895827272,"y":-236.22620368151237},"tip":{"x":-40.958623228101686,"y":-277.4388835846388}},{"root":{"x":27.12621128620659,"y":-174.78039886167642},"joint":{"x":65.0987357084941,"y":-202.4767413819223},"tip":{"x":107.51904669889805,"y":-222.71327308766212}},{"root":{"x":-33.44696112023637,"y":-120.14176317420528},"joint":{"x":-59.522404297850244,"y":-75.15208365666449},"tip":{"x":-16.30951132771162,"y":-46.227252090148085}},{"root":{"x":-12.384307555162186,"y":-108.63678056675785},"joint":{"x":3.84467476597551,"y":-59.23414771363756},"tip":{"x":-5.047012816096132,"y":-8}}]},"tangle":47,"run_up":[{"pelvis":{"x":-37.32207988395971,"y":-114.45061602216904},"waist":{"x":-14.051515436831941,"y":-136.416062302909},"chest":{"x":-28.68796804548237,"y":-175.78323460464702},"head":{"x":-39.426384518240496,"y":-210.11803673846018},"limbs":[{"root":{"x":-49.308867822583245,"y":-168.1165213334492},"joint":{"x":-89.72170057859546,"y":-192.11241574550615},"tip":{"x":-126.55583197298512,"y":-221.30568148301552}},{"root":{"x":-8.067068268381496,"y":-183.44994787584488},"joint":{"x":-15.606423824102432,"y":-229.84130609916508},"tip":{"x":-12.452525049936867,"y":-276.7353667307879}},{"root":{"x":-45.5591222392372,"y":-123.17707768984195},"joint":{"x":-69.49051565530178,"y":-77.01119841558204},"tip":{"x":-85.48914810142423,"y":-27.533488688333364}},{"root":{"x":-29.08503752868222,"y":-105.72415435449614},"joint":{"x":-11.879352805370893,"y":-56.65314037269613},"tip":{"x":6.474718456197369,"y":-8}}]},{"pelvis":{"x":-27.80045499724921,"y":-112.89268331945974},"waist":{"x":-9.56029760055678,"y":-139.18520427398},"chest":{"x":-14.243089928706318,"y":-180.92333379617378},"head":{"x":-20.84243883156092,"y":-216.26469574292202},"limbs":[{"root":{"x":-36.10591967842687,"y":-178.47044257666687},"joint":{"x":-57.067296063233414,"y":-220.53730245537037},"tip":{"x":-95.79266826819021,"y":-247.17084423237702}},{"root":{"x":7.619739821014232,"y":-183.37622501568066},"joint":{"x":-3.6715718266843833,"y":-228.99975273192095},"tip":{"x":3.1431175247937,"y":-275.50308604301654}},{"root":{"x":-37.660150355194304,"y":-119.7327423432194},"joint":{"x":-67.6492462191901,"y":-77.25152144197799},"tip":{"x":-35.02866575983569,"y":-36.75587068174468}},{"root":{"x":-17.94075963930412,"y":-106.05262429570007},"joint":{"x":0.8624310929311285,"y":-57.57128749186201},"tip":{"x":16.5687182544205,"y":-8}}]}],"nerves":{"tremors":[{"touch":{"beat":{"school":"parrot","number":156,"shared_number":156},"limb":"left_arm","at":{"x":397.0040827979772,"y":239.36022088552153},"radius":310},"reach":7,"age":37},{"touch":{"beat":{"school":"pineapple","number":208,"shared_number":156},"limb":"right_leg","at":{"x":519.2427008995827,"y":472},"radius":382.5},"reach":4,"age":8}],"holds":[{"touch":{"beat":{"school":"parrot","number":156,"shared_number":156},"limb":"left_arm","at":{"x":397.0040827979772,"y":239.36022088552153},"radius":310},"age":12},{"touch":{"beat":{"school":"parrot","number":156,"shared_number":156},"limb":"left_arm","at":{"x":397.0040827979772,"y":239.36022088552153},"radius":310},"age":20},{"touch":{"beat":{"school":"pineapple","number":207,"shared_number":155},"limb":"right_leg","at":{"x":527.1181911434041,"y":443.9091662799633},"radius":380},"age":55},{"touch":{"beat":{"school":"parrot","number":156,"shared_number":156},"limb":"left_arm","at":{"x":397.0040827979772,"y":239.36022088552153},"radius":310},"age":28},{"touch":{"beat":{"school":"parrot","number":156,"shared_number":156},"limb":"left_arm","at":{"x":397.0040827979772,"y":239.36022088552153},"radius":310},"age":36},{"touch":{"beat":{"school":"parrot","number":156,"shared_number":156},"limb":"left_arm","at":{"x":397.0040827979772,"y":239.36022088552153},"radius":310},"age":12},{"touch":{"beat":{"school":"parrot","number":156,"shared_number":156},"limb":"left_arm","at":{"x":397.0040827979772,"y":239.36022088552153},"radius":310},"age":4},{"touch":{"beat":{"school":"pineapple","number":207,"shared_number":155},"limb":"right_leg","at":{"x":527.1181911434041,"y":443.9091662799633},"radius":380},"age":47},{"touch":{"beat":{"school":"parrot","number":155,"shared_number":155},"limb":"left_arm","at":{"x":461.7666189567622,"y":208.014425563067},"radius":380},"age":31},{"touch":{"beat":{"school":"pineapple","number":207,"shared_number":155},"limb":"right_leg","at":{"x":527.1181911434041,"y":443.9091662799633},"radius":380},"age":63},{"touch":{"beat":{"school":"pineapple","number":208,"shared_number":156},"limb":"right_leg","at":{"x":519.2427008995827,"y":472},"radius":382.5},"age":7}]},"stance":"upright","topple":0,"traffic":{"parrot":{"progress":10836,"signal":"advance","speed":72,"has_moved":true,"sway":-3.6292066292006426,"sway_speed":-2.3769388787860684},"pineapple":{"progress":9696,"signal":"advance","speed":72,"has_moved":true,"sway":-1.4698673391030845,"sway_speed":-22.51018167680297},"is_nosing":false,"ticks_since_bump":651},"is_in_unison":true},"revision":2}}}
