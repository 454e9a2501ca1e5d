# The Lighthouse Keeper. Each cue line is DESK CUE GAP [NOTE].

act One
scene Overture
LX  1     0     house to half
SQ  1     8     click track
LX  2     45    house out
FLY 1     0     front cloth out

scene The kitchen
LX  3     12    morning
SQ  bell  1:30  the post arrives
LX  4     2:10  into the song

scene Keep the Light
version principal
  SQ  2    4    full key
  LX  5    32   ladder special
  AUTO 1   16   lamp room rises
version understudy
  SQ  2u   4    down a tone
  LX  5.5  40   stair special
end
LX  6     24    button

act Two
scene The storm
SQ  bell  1:05  the coastguard
SQ  3     50    thunder
LX  7     0     lightning
FLY 2     6     gauze in
AUTO 2    14    boat on
LX  8     28    blackout
