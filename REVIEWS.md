# Reviews

## 2027-01-08, at e7cb69e

**No bug found.**

### What I tried

- **The world, from a caller that isn't committed.** Each ready-made mix on Slow, Fast and Quench, the 64 corners of the sliders, and 40 slides with random seeds, torch and cold jet. Nothing panicked. On those 40, I checked each "planted" against the record, and counted the ingredients cell by cell.
- **The quiz.** Every pair on 24 slides, from quenches to grains of 14,000 cells. The score was right, and the letters stayed in the picture. Two olivines planted 4 to 24 cells and 0.3 to 4 s apart were asked about in 111 of 117 tries.
- **The built page in Chromium, with mouse, touch and key events.** Planting at the slide's rim, 150 presses that each got a caption, a double click, two fingers, a canceled touch, letting go outside the slide or under a dialog, pouring during a question, and seven window sizes from 320 pixels wide. Half an hour of the slide's time, with the torch, seeds and the quiz, left the field guide's account exact.
- **Not tried:** a real GPU or phone. The pictures that I looked at came from a software GPU.

### For the owner to decide

These are gaps that README.md names or allows. The likeliest to hurt comes first.

1. **After the torch, a replay can rush past the order.** README.md says that grains "a moment apart" can appear together, but the moment grows with the slide's age. Cool Granite (random seed 1) on Slow for 10 minutes, hold the torch at the middle for 2 s, wait 140 s and answer questions. The 16th has a hornblende from 13.30 s and a plagioclase from 28.65 s. At 60 frames a second they begin in frames 9 and 19 of a nine-second replay. After 30 minutes it's frames 4 and 7, and 7 of the first 40 pairs are under 0.2 s apart. With no wait, none is.
2. **The caption can say "Nothing planted" just after a grain was planted.** It's only about the last press. Double-click on the melt with Seed, or put two fingers down at once, the second on a grain. It says "Nothing planted: there was already a grain there.", and the first press's grain grows. With two fingers, "Planted" never shows.
3. **A question can count although most of its contact is out of the picture.** The clue is measured on the whole of both grains. Mix 70 silica, 30 alumina, 20 soda and 13 water (random seed 1), cool it on Slow for 1 s, and hold it for 340 s. The fourth question is scored on a face, with 12 of its 26 edges in view. On ready-made mixes left to cool by themselves, no question before the 167th had under half in view.
4. **A second finger can't take over the cold jet.** Put two fingers on the melt, and lift the first. The caption follows the second, which cools nothing until it's pressed again. README.md says that "each finger keeps its own hold".
