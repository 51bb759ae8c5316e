checklist,date,location,species,notes
1,1987-06-14,US/California/Point Reyes,Western Flycatcher,
1,1987-06-14,US/California/Point Reyes,Western Scrub-Jay,
2,1999-01-09,US/Oregon/Sauvie Island,Canada Goose,"small, with a stubby bill"
2,1999-01-09,US/Oregon/Sauvie Island,Thayer's Gull,
2,1999-01-09,US/Oregon/Sauvie Island,Winter Wren,
3,2003-02-22,US/Maine/Acadia,Iceland Gull,
3,2003-02-22,US/Maine/Acadia,Winter Wren,
4,2006-05-02,UK/Norfolk/Cley,Winter Wren,
5,2008-07-19,Canada/Alberta/Jasper,Gray Jay,
5,2008-07-19,Canada/Alberta/Jasper,Winter Wren,heard only
6,2012-10-06,US/Nevada/Reno,Western Scrub-Jay,
6,2012-10-06,US/Nevada/Reno,Canada Goose,
