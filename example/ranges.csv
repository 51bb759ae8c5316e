species,region
Winter Wren,US/Maine
Winter Wren,Canada/Alberta
Pacific Wren,US/Oregon
Pacific Wren,Canada/Alberta
Eurasian Wren,UK
California Scrub-Jay,US/California
California Scrub-Jay,US/Nevada
Woodhouse's Scrub-Jay,US/Arizona
Woodhouse's Scrub-Jay,US/Nevada
