# Reviews

## 2027-01-09, at e942f82

I found two small bugs, and neither loses saved work. Both need a new night that's started in another tab.

### What I tried

I played the built page in Chromium, with a mouse, keys and touch, and ran page tests that aren't committed.

- Goodbyes: 1,300 random presses in two tabs, with 75 goodbyes. Each took just the animal that its question
  named, nobody came back, and no name was given twice. A double click or tap within 250 ms doesn't say yes.
- Tabs: one that was left and returned to by Back, one that was frozen, two that save at once, and one that
  runs the version from before goodbyes.
- Saves: from before goodbyes, cut short, and with no room in the browser.
- Outlines: 20,000 random poses, half of them with each joint at a limit or at 0. None panicked, and each size
  was within README.md's bounds. I compared 1,000 of them with a grid of 0.4 mm.
- Size: a hint took 3 s with 50 friends and 45 s with 200. Changing dreams meanwhile gave the new hint at once.

### Bugs

**1. A tab that was away during a new night gives the walk to an animal that nobody picked.**

- *Input:* the family is Clover and Barnaby the Spider. In tab A, pick Barnaby at the Wall, and go to another
  page. In tab B, start a new night and introduce a classic dove. In A, press Back. It's the same if the browser
  freezes A and then wakes it.
- *Right answer:* Clover is walking in A, as she is if A stays open. README.md says that nothing the player
  only introduces or breeds changes who is walking, and last night's Barnaby has gone.
- *What it did:* A's walker is "Barnaby the Dove". The nursery does likewise. If A had a newborn Tansy in its
  cradle, it announces tonight's Tansy, who was born in B, with "It’s a Flutterbun!"

**2. After a new night, another tab still offers eight o'clock, and the button leads to seven.**

- *Input:* in tab A, lead Clover to bed at seven o'clock. In tab B, start a new night. In A, press "On to eight
  o’clock".
- *Right answer:* A goes back to the start of seven o'clock when the new night begins, as it does from a later
  hour. README.md says that tabs share the hour, and no wall has been done tonight.
- *What it did:* A still says "Goodnight, Clover" and "On to eight o’clock", though seven o'clock is no longer
  marked as done. The button then starts seven o'clock, with no word of why.

### For the owner to decide

These are known or look deliberate, but could hurt a player.

- **Copying a classic pushes out a pose of the player's own.** Make a pose, press "Dove", move one finger, and
  press "Finish the pose for me". "Bring back my pose" now has the half-made dove, and the first pose is lost
  without warning. Should a copy that's under way count as the player's own?
- **A damaged family can't be got back from the page.** With the save cut short, Clover starts alone, and the
  notice goes once a friend is introduced. The hours and stars stay, and the names are given again, so a new
  Pebble called Pip seems to have earned the Jackalope's star.
- **A goodbye can be undone by a rollback.** The version from before goodbyes shows everyone, and once it has
  added an animal they're back for good. An old tab that was open beside a new one showed them too, but its save
  was refused, with a notice.
- **A goodbye that can't be saved is undone by a reload.** The page does say that it couldn't save.
- **If two tabs save at the same instant, one change is lost without warning.** A goodbye in one and an
  introduction in the other lost the newcomer six times in eight, and the goodbye twice. That took a script.
- **Some eyes aren't closed.** Of 547 random poses with an eye, 40 had no closed hole of even 30 mm² on the finer
  grid. Two others had a closed hole of 75 to 80 mm² and no eye. The classics and their unchanged babies all
  agreed with the finer grid.
- **A hazard holds back only an animal's middle.** At eight o'clock, a classic crocodile at full size has its
  snout past the middle of the cat, which it has no ears to pass.

### What's called proved

I planted eight slips together in a copy, and all 135 claims were still proved. Every baby was named Pip. A hint
could offer a grown-up as the baby, or a baby as a parent. The night's cradles took anyone. A bed was nine times as
wide. No hole was an eye. A yes to a goodbye started a new night. Looking at an animal made it the walker.
README.md now says that these parts are only tested.

## 2027-01-09, at e463f5d

This second review looked where the first didn't, mostly at what one player meets in one tab. I found three small
bugs, and none loses saved work. I didn't try the first review's two again, and the code hasn't changed since.

### What I tried

I played the built page in Chromium, with a mouse, keys and touch.

- The whole night, three times: with storage working, full from the start, and blocked by the browser's settings.
  Each reached the morning and earned a star, and the last two said that they couldn't save.
- All 32 dreams by their hints, from Clover alone to the last star. None took more than two friends and one birth.
  Each of the 32 babies differed from its parents by just what was recorded, and the stars outlasted a reload.
- Pose: dragging a wrist with a mouse and a finger, and the sliders' values for both hands of four classics.
- Doing things twice: a double click on "Dream" doesn't pick the animal that appears under it. Holding Enter
  introduces one friend, and lets nobody go.
- Interruptions: a key or a drag that's let go elsewhere, a resize during a drag, and storage cleared during a
  birth. The hint still came when its worker's script was missing, was the wrong file, or was cut off.
- Layout: the morning's card in seven windows from 320 to 2,560 wide, and the other screens in three.

### Bugs

**1. Dragging the wrist marked "R" can slide the left hand.**

- *Input:* in a new game, open Pose, which starts on the crocodile. Press the upper half of the disc marked "R",
  and drag it to the left. At 1280 by 800, 2 pixels above its middle is enough. A finger on a phone does it too.
- *Right answer:* the right hand slides, as it does from the middle or the lower half. "R" is the only wrist that
  shows, and README.md says that dragging a wrist moves only its own joints.
- *What it did:* the right hand stayed still, and the left one slid, from a reach of -5 mm to 15 mm.

**2. One feature's label can cover another's.**

- *Input:* with all seven walls done and Clover alone, follow the hint in the Cockatrice's dream to two friends and
  their baby. Turn on the light, at 1280 by 800. It happens with nothing changed at birth.
- *Right answer:* "eye", "jaws", "legs" and "wing" can each be read. README.md says that a shadow has one label for
  each feature, which names it and points to where it was found.
- *What it did:* "jaws" covers most of the word "eye", so the line from the eye seems to lead to "jaws". On a phone,
  the same two labels overlap on the hint's Dream Dragon.

**3. The light doesn't show an animal that was just picked in Pose or the nursery.**

- *Input:* the family is Clover, Barnaby the Spider and Pip the Crocodile. Load the page, open Pose or the Nursery,
  pick Pip from the shelf, and turn on the light.
- *Right answer:* Pip. README.md says that away from the Wall, the light shows "whoever was last opened, picked,
  introduced or born".
- *What it did:* it showed "How to make Clover the Rabbit". The ticket "Don't lose my walk" asked to keep what the
  light showed then, which was this, so the owner may prefer to change README.md.

### For the owner to decide

- **After a click on the "Wall" tab, the arrow keys don't lead the animal.** The caption says "use the arrow keys",
  but Right opens Pose, since the tabs still have the focus.
- **Stepping through one parent's list with the arrow keys changes the other parent.** With Clover on the left and
  Barnaby on the right, press Down twice in "Left hand from" to reach Pip. The two swap as Barnaby is passed, so the
  parents end up as Pip and Clover.
- **Damaged hours are dropped without a word.** With "7x" saved as the hours, the night starts again at seven
  o'clock. A damaged pose gets no notice either, though a damaged family and damaged stars do. That took an edit
  by hand.
