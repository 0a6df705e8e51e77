1: soft_sand engine camel border sandstorm hermit gorge sphinx bandit radiator signpost wedding
2: sandstorm signpost dune boulder camel wedding sphinx engine hermit bandit wheel border
3: camel sandstorm sphinx film border bandit signpost boulder wedding engine hermit wheel
4: sandstorm signpost film gorge engine camel wheel sphinx boulder radiator soft_sand wedding
5: film bandit camel signpost gorge border engine radiator sandstorm boulder wedding hermit
6: boulder sphinx hermit signpost engine border soft_sand bandit sandstorm radiator wedding gorge
7: soft_sand hermit wedding engine sphinx sandstorm signpost bandit border film gorge camel
8: wheel boulder soft_sand border wedding radiator hermit camel engine sphinx signpost gorge
9: hermit gorge dune sphinx soft_sand camel radiator wheel border film boulder signpost
10: border hermit gorge boulder soft_sand wheel radiator sphinx dune signpost wedding bandit
11: engine wedding film dune gorge soft_sand radiator hermit sphinx border boulder wheel
12: border soft_sand wedding wheel gorge hermit bandit dune signpost sphinx engine camel
13: sandstorm camel engine wedding boulder signpost bandit soft_sand border gorge sphinx radiator
14: engine film radiator boulder camel dune border hermit wheel sphinx bandit soft_sand
15: dune gorge hermit engine signpost sandstorm bandit boulder camel radiator film soft_sand
16: sandstorm border wheel dune boulder camel engine soft_sand radiator sphinx film hermit
17: camel hermit radiator wedding gorge dune bandit signpost wheel engine film boulder
18: wedding hermit dune boulder bandit camel sphinx soft_sand engine radiator film signpost
19: signpost sandstorm border bandit boulder radiator wedding soft_sand gorge camel engine wheel
20: wedding dune engine signpost camel border soft_sand gorge sphinx sandstorm bandit radiator
21: gorge engine wedding wheel film border camel sandstorm radiator bandit hermit sphinx
22: sandstorm wheel radiator camel engine signpost dune film wedding boulder bandit border
23: wedding boulder soft_sand wheel sphinx signpost dune radiator camel gorge engine sandstorm
24: bandit sphinx dune gorge sandstorm camel border radiator wheel engine wedding signpost
25: hermit camel signpost border boulder dune wedding engine soft_sand bandit film radiator
26: radiator boulder sandstorm border gorge camel hermit wheel sphinx film bandit wedding
27: gorge soft_sand camel engine dune film wedding bandit hermit border boulder signpost
28: bandit signpost border film soft_sand camel engine gorge radiator boulder sandstorm hermit
29: bandit sphinx wedding film soft_sand engine dune boulder hermit sandstorm radiator gorge
30: wheel dune camel signpost engine border soft_sand wedding gorge boulder hermit film
31: hermit engine camel boulder gorge sandstorm soft_sand wedding border bandit sphinx wheel
32: wheel bandit camel soft_sand film wedding radiator signpost gorge engine hermit sandstorm
33: gorge sphinx film signpost dune hermit camel wheel border sandstorm engine soft_sand
34: bandit wheel camel radiator signpost hermit sandstorm border engine sphinx boulder soft_sand
35: gorge wheel bandit dune radiator film hermit engine wedding sphinx border sandstorm
36: dune signpost wheel soft_sand hermit sphinx bandit wedding gorge camel sandstorm border
37: wheel bandit signpost border sphinx sandstorm wedding radiator soft_sand camel hermit engine
38: boulder wheel sphinx border hermit camel radiator gorge signpost sandstorm engine film
39: engine film camel radiator wedding sphinx sandstorm signpost dune boulder bandit hermit
40: sphinx wheel engine hermit border gorge radiator camel signpost boulder sandstorm wedding
