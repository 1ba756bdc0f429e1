# Reviews

## 2027-01-08, at e7cb69e

**No bug found.**

### What I tried

- **The world, from a caller that isn't committed.** Each ready-made mix on Slow, Fast and Quench, the 64 corners of the sliders, and 40 slides with random seeds, torch and cold jet. Nothing panicked. On those 40, I checked each "planted" against the record, and counted the ingredients cell by cell.
- **The quiz.** Every pair on 24 slides, from quenches to grains of 14,000 cells. The score was right, and the letters stayed in the picture. Two olivines planted 4 to 24 cells and 0.3 to 4 s apart were asked about in 111 of 117 tries.
- **The built page in Chromium, with mouse, touch and key events.** Planting at the slide's rim, 150 presses that each got a caption, a double click, two fingers, a canceled touch, letting go outside the slide or under a dialog, pouring during a question, and seven window sizes from 320 pixels wide. Half an hour of the slide's time, with the torch, seeds and the quiz, left the field guide's account exact.
- **Not tried:** a real GPU or phone. The pictures that I looked at came from a software GPU.

### For the owner to decide

These are gaps that README.md names or allows. The likeliest to hurt comes first.

1. **After the torch, a replay can rush past the order.** README.md says that grains "a moment apart" can appear together, but the moment grows with the slide's age. Cool Granite (random seed 1) on Slow for 10 minutes, hold the torch at the middle for 2 s, wait 140 s and answer questions. The 16th has a hornblende from 13.30 s and a plagioclase from 28.65 s. At 60 frames a second they begin in frames 9 and 19 of a nine-second replay. After 30 minutes it's frames 4 and 7, and 7 of the first 40 pairs are under 0.2 s apart. With no wait, none is.
2. **The caption can say "Nothing planted" just after a grain was planted.** It's only about the last press. Double-click on the melt with Seed, or put two fingers down at once, the second on a grain. It says "Nothing planted: there was already a grain there.", and the first press's grain grows. With two fingers, "Planted" never shows.
3. **A question can count although most of its contact is out of the picture.** The clue is measured on the whole of both grains. Mix 70 silica, 30 alumina, 20 soda and 13 water (random seed 1), cool it on Slow for 1 s, and hold it for 340 s. The fourth question is scored on a face, with 12 of its 26 edges in view. On ready-made mixes left to cool by themselves, no question before the 167th had under half in view.
4. **A second finger can't take over the cold jet.** Put two fingers on the melt, and lift the first. The caption follows the second, which cools nothing until it's pressed again. README.md says that "each finger keeps its own hold".

## 2027-01-08, at f95cb40

**Two bugs found, both in the picture.** I saw each on the built page, in Chromium at 1300 by 760. A place is a cell. To give the page a random seed, replace `crypto.getRandomValues`: each melt's seed is the next number from the end of its array, modulo 1,000,000.

### Bugs

1. **A question can show both letters on the same grain.**
   - **Input:** Quench Gabbro (random seed 42) from the moment it's poured, for 5 s. Press Ask me, and Next pair until the 13th question.
   - **Right answer:** B is on the grain that's outlined in blue. README.md says "Each letter is placed on its own grain", and a student answers by pressing a letter. It lets a drawn boundary be about a cell off, but makes no exception for the letters.
   - **What it did:** A and B are side by side, both wholly inside A's yellow outline, and the blue grain has no letter. At a phone's width they're both on A too.
   - **It happens on scored questions too.** Cool Diorite (random seed 34) on Fast for 35 s. In the 44th question, B's middle and most of its disc are on A.
   - **How often:** I tried the first 50 questions of each slide with the shader's own outlines. A letter's middle was on the other grain on 43 of 240 quenched slides, as early as the 10th question, and all of those were guesses. It was on 3 of 480 slides cooled on Slow or Fast, each time in a scored question after the 40th.
2. **Parts of grains are drawn as glass, in patches with square corners.** This one does less harm.
   - **Input:** Cool Diorite (random seed 1) on Slow for 140 s. Choose One filter and Magnifier, and press at (133, 48).
   - **Right answer:** A grain is drawn there. The cells from (131, 48) to (134, 48) all belong to grains, and so does every cell within two of them. So this is more than the boundary "about a cell from the true one" that README.md allows.
   - **What it did:** It draws a patch of brown glass with a stepped edge, while the caption for that spot says "Plagioclase, which began after 49.65 s, at 777 °C".
   - **It shows in questions too.** In the Diorite question under bug 1, two black, square-cornered patches cut into B and break its blue outline.
   - **How often:** Counting only cells with no melt within two cells, six diorites each had 31 to 96 drawn as glass, six granites 3 to 14, and twelve gabbros and pegmatites 0 to 7.

### What I tried

- **The picture against the record, from a caller that isn't committed.** Where the letters are drawn in about 30,000 questions, on each ready-made mix at Slow, Fast and Quench with 60 random seeds. Then 450 slides that were half cooled, chilled by the cold jet or torched. Nothing panicked, and the answer was A in 49.6% of the 30,000.
- **Each mix's rock, over those 60 seeds.** Granite, Diorite and Gabbro always got their own names on Slow and Fast, and every quench gave glass. Pegmatite gave granite, or three times on Fast, monzonite.
- **The other controls.** The sliders by keyboard and after a ready-made mix, the angle while it's turning, the quiz by keyboard, Ask me eight times with no pair, losing the GPU during a replay, and both dialogs at a phone's width. All were right.
- **Speed and memory, with drawing turned off.** Memory stayed level over 18,000 frames. On five mixes, a question took 0.11 s at most to open. Ten minutes of the torch on Fast took that to 0.4 s, and a frame from 7 to 23 ms.
- **Not tried:** a real GPU or phone, or any browser but Chromium.

### For the owner to decide

1. **A question's two grains can be drawn apart.** SPEC.md asks about "two touching grains", and README.md lets a boundary be a cell off. Quench Granite (random seed 1) for 5 s. The fourth question has a strip of glass between A and B. Each one like it that I found was a guess.
2. **In a high-contrast mode, the range chart has no bars.** With Chromium's forced colors on, its temperature line and the bars under "Left in the melt" vanish too. The figures remain, and the field guide still has the ranges.
