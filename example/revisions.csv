date,change,from,to,by_location
1989-07-01,split,Western Flycatcher,Pacific-slope Flycatcher; Cordilleran Flycatcher,no
2004-07-01,split,Canada Goose,Canada Goose; Cackling Goose,no
2010-07-01,split,Winter Wren,Winter Wren; Pacific Wren; Eurasian Wren,yes
2016-07-01,split,Western Scrub-Jay,California Scrub-Jay; Woodhouse's Scrub-Jay,yes
2017-07-01,lump,Iceland Gull; Thayer's Gull,Iceland Gull,
2018-07-01,rename,Gray Jay,Canada Jay,
2023-07-01,lump,Pacific-slope Flycatcher; Cordilleran Flycatcher,Western Flycatcher,
