# Reviews

## 2027-01-09, at e942f82

I found two small bugs, and neither loses saved work. Both need a new night that's started in another tab.

### What I tried

I played the built page in Chromium, with a mouse, keys and touch, and ran page tests that aren't committed.

- Goodbyes: 1,300 random presses in two tabs, with 75 goodbyes. Each took just the animal that its question
  named, nobody came back, and no name was given twice. A double click or tap within 250 ms doesn't say yes.
- Tabs: one that was left and returned to by Back, one that was frozen, two that save at once, and one that
  runs the version from before goodbyes.
- Saves: from before goodbyes, cut short, and with no room in the browser.
- Outlines: 20,000 random poses, half of them with each joint at a limit or at 0. None panicked, and each size
  was within README.md's bounds. I compared 1,000 of them with a grid of 0.4 mm.
- Size: a hint took 3 s with 50 friends and 45 s with 200. Changing dreams meanwhile gave the new hint at once.

### Bugs

**1. A tab that was away during a new night gives the walk to an animal that nobody picked.**

- *Input:* the family is Clover and Barnaby the Spider. In tab A, pick Barnaby at the Wall, and go to another
  page. In tab B, start a new night and introduce a classic dove. In A, press Back. It's the same if the browser
  freezes A and then wakes it.
- *Right answer:* Clover is walking in A, as she is if A stays open. README.md says that nothing the player
  only introduces or breeds changes who is walking, and last night's Barnaby has gone.
- *What it did:* A's walker is "Barnaby the Dove". The nursery does likewise. If A had a newborn Tansy in its
  cradle, it announces tonight's Tansy, who was born in B, with "It’s a Flutterbun!"

**2. After a new night, another tab still offers eight o'clock, and the button leads to seven.**

- *Input:* in tab A, lead Clover to bed at seven o'clock. In tab B, start a new night. In A, press "On to eight
  o’clock".
- *Right answer:* A goes back to the start of seven o'clock when the new night begins, as it does from a later
  hour. README.md says that tabs share the hour, and no wall has been done tonight.
- *What it did:* A still says "Goodnight, Clover" and "On to eight o’clock", though seven o'clock is no longer
  marked as done. The button then starts seven o'clock, with no word of why.

### For the owner to decide

These are known or look deliberate, but could hurt a player.

- **Copying a classic pushes out a pose of the player's own.** Make a pose, press "Dove", move one finger, and
  press "Finish the pose for me". "Bring back my pose" now has the half-made dove, and the first pose is lost
  without warning. Should a copy that's under way count as the player's own?
- **A damaged family can't be got back from the page.** With the save cut short, Clover starts alone, and the
  notice goes once a friend is introduced. The hours and stars stay, and the names are given again, so a new
  Pebble called Pip seems to have earned the Jackalope's star.
- **A goodbye can be undone by a rollback.** The version from before goodbyes shows everyone, and once it has
  added an animal they're back for good. An old tab that was open beside a new one showed them too, but its save
  was refused, with a notice.
- **A goodbye that can't be saved is undone by a reload.** The page does say that it couldn't save.
- **If two tabs save at the same instant, one change is lost without warning.** A goodbye in one and an
  introduction in the other lost the newcomer six times in eight, and the goodbye twice. That took a script.
- **Some eyes aren't closed.** Of 547 random poses with an eye, 40 had no closed hole of even 30 mm² on the finer
  grid. Two others had a closed hole of 75 to 80 mm² and no eye. The classics and their unchanged babies all
  agreed with the finer grid.
- **A hazard holds back only an animal's middle.** At eight o'clock, a classic crocodile at full size has its
  snout past the middle of the cat, which it has no ears to pass.

### What's called proved

I planted eight slips together in a copy, and all 135 claims were still proved. Every baby was named Pip. A hint
could offer a grown-up as the baby, or a baby as a parent. The night's cradles took anyone. A bed was nine times as
wide. No hole was an eye. A yes to a goodbye started a new night. Looking at an animal made it the walker.
README.md now says that these parts are only tested.
