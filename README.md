# The Shadow Rabbit's Children

At bedtime a shadow rabbit slips away from the hands that made her. Look after her, and her
children, along seven stretches of a bedroom wall until morning.

- **Wall.** Drag the lamp, or use the arrow keys. The animal follows it, grows as it nears the wall
  and shrinks as it comes back. Eat every crumb, fit through every doorway, and get to bed. A
  list ticks off what the wall asks for, including a height. An animal that lacks something is offered
  a new friend or the nursery. Pressing the "Wall" tab turns off the light and gives the arrow keys to
  the lamp. Stepping onto it with the arrow keys leaves them with the tabs.
- **Pose.** Drag the fingers of two hands to make a new animal. Copy one of six classic poses, or
  make up your own. Sliders do the same from the keyboard. If you start on another pose, "Bring back
  my pose" returns the last one that you changed.
- **Nursery.** A baby takes its left hand from one parent and its right from the other. What shows in
  the combined outline decides what it can do: ears get past the cat, an eye sees in the dark, jaws
  bite the ribbon, legs wade the milk, and a wing clears the blocks. "Wanted" gives the features and
  the least height that the present wall takes.
- **Album.** Each mix of those five features is a species, so there are 32 to find.
- **Dreams.** Once all seven walls are done, each page of the album has a "Dream" button, which starts
  that species' own wall. An hour's button returns to the night.
- **Turn on the light** to see the hands behind any animal, how to pose them, and what changed at its
  birth. At the Wall it shows the walker. Elsewhere it shows whoever was last introduced, born, opened
  in the album, picked under the light or chosen to walk, or in the nursery the baby in the cradle. If
  that one has gone, it shows the walker. Picking from the shelf in Pose or the nursery doesn't change
  whom it shows.

Looking and walking are separate choices. To change the walker, pick another from the shelf at the
Wall with the light off, or press "Take … to the wall", under the light or beside a newborn. A new
walker starts the wall again.

At the end of any wall, the lamp draws back until the sleeper fits its bed, clear of the card.

The family, the hour, the stars and the pose that's being made are saved in the browser, and shared by
its tabs. The walk isn't saved, so a reload starts the night's latest wall again with the rabbit.

Once a tab learns of a new night, even if it was frozen or away, it has Clover at the start of seven
o'clock, an empty cradle, no goodbye's question and none of last night's choices. It stays on its
screen, and keeps the pose that's being made.

The page is written in Stet, whose pages are experimental. It has only been tried in Chromium.

    stet run --watch    # serves it at http://127.0.0.1:8080, with Node 22.15 or later
    stet prove          # proves the claims
    stet test           # runs the tests, of which the page tests need Chromium
    stet release        # writes the site to site/dist

## Dreams

A dream has one hazard for each of its species' features, a doorway or two, at least three crumbs and
a cradle, laid out in the same way every time. It takes an animal of 150 mm, and none shorter. Its
cradle takes only a baby of exactly that species.

Finishing a dream puts a star on its page, and the first to finish keeps the credit. The walk that
earns the last star has an ending of its own. A new night clears the stars and closes the dreams, in
every tab.

A dream's hint gives the first of these that applies, among the animals who are still here.

1. The earliest baby that can finish.
2. Two parents whose baby could finish if nothing changed at birth. They're the earliest on the shelf
   for the left hand, and then for the right, and neither is a baby.
3. A friend to pose. It's the first classic that would alone let the hint name parents, or else a pose
   of the hint's own, which isn't of the dream's species.

From any family, following the hint leads to a baby that can finish, after at most two new friends and
one birth with nothing changed.

## Goodbyes

Under the light, every animal but Clover has a button such as "Let Barnaby go". It asks first, by name,
and says that this can't be undone, and whether the animal is the only one of its species. After a yes:

- The animal is gone from the shelf, the picture rail, the nursery's choices and the morning's counts,
  and no hint names it or counts on its hands. The others keep their names and their order.
- The light stays on, and shows the walker.
- The album shows the earliest of that species who's still here, or else "?".
- If it was walking, Clover starts the present wall or dream from the beginning.
- If the nursery had it chosen, the earliest on the shelf who isn't chosen takes its place.
- The hours and the stars stay. A star that it earned, and its babies' birth records, still name it.

A newcomer gets the next name that hasn't been given tonight. A goodbye is saved, and shared by tabs.

## Limits

- **The grid can misjudge an eye.** It can miss a gap of up to 3.5 mm, so a nearly closed hook may
  count as one. It has also missed closed holes of up to 80 mm².
- **A fidget may hide a feature for a moment.** An animal is judged at rest.
- **Each joint is limited alone.** Fingers curl in the plane of the palm, and may cross as if at
  different depths, so some poses are beyond a real hand.
- **A doorway or a hazard holds only an animal's middle.** It has to shrink to get through a doorway,
  but can grow while its tail is still inside. A long nose can reach over a hazard that stops it.
- **A damaged family is set aside whole.** One bad animal takes the others with it, and the page can't
  bring them back. The notice goes at the next save. The hours and the stars stay and the names are
  given again, so a newcomer may seem to have earned a star.
- **If the family is damaged while a tab is open,** that tab shows the notice but keeps the family
  that it had. If another tab then starts a family afresh, the first tab's choices can pass to the
  newcomers.
- **A change that can't be saved is lost at a reload,** even a goodbye. The page says that it couldn't
  save.
- **If two tabs save at the same instant,** one change can be lost without warning.
- **A family has no limit.** Every outline is judged again when someone joins or goes, which takes
  about 2 s with 600 on the shelf. Those who have gone aren't judged, but stay in the saved family
  until a new night, for their names and their babies' pedigrees.
- **A version from before goodbyes doesn't know of them.** It shows those who have gone, and if it
  adds an animal, they're back for good.
- **A version from before nights were counted doesn't count them.** Newer tabs may miss a new night
  that it starts, or take its save for one. A damaged family loses the count too.
- **A hint takes longer with more friends.** It may judge a baby for every two of them, which takes
  about 3 s with 40 and minutes with 600. A worker does that while the page goes on. If the worker's
  script can't be loaded, the page does it, and stands still meanwhile.
- **Damaged stars are set aside whole,** and the album says so.
- **Damaged hours or a damaged pose start afresh without a notice.**
- **Stepping through a parent's list past the other parent swaps them.** Each step with an arrow key is
  a choice, and nobody can give both hands.
- **The light's words are rough, and its picture is exact.** The words give eight directions, a few
  kinds of bend, and the way from the left wrist to the right one to the nearest centimeter at life
  size. Wrists that are under 5 mm apart are said to be together.

## The rules that it keeps

Three gaps are shared by all of these rules.

- **A proof doesn't rule out a crash.** It says what's true when the code finishes.
- **The proofs about screens say only when a screen may ask for something,** such as a baby, a new
  walker or a goodbye. It's only tested that the page then does as it was asked, that nothing else makes
  the same change, and that each screen shows the right animal.
- **No proof covers saving.** A damaged save loses the family or the stars. A change, even a goodbye,
  can be lost if the browser has no room, if two tabs save at the same instant, or to an older version
  of the page.

**Every creature is the true shadow of two hands, each with five fingers bent within their limits.**

|         | Knuckle     | Curl        |
|---------|-------------|-------------|
| Thumb   | 0° to 85°   | -15° to 60° |
| Fingers | -35° to 90° | 0° to 100°  |

A whole hand turns up to 180° either way, reaches from -75 to 15 mm, and shifts up to 20 mm either way.

- *Proved:* every joint of every hand is within these limits, and can be moved anywhere between them.
  Moving one joint moves no other. Dragging a fingertip, a palm or a wrist moves only its own joints,
  and fidgeting moves only knuckles. An animal's portrait and the outline that's judged come from the
  same pair of hands.
- *Proved:* a press on a wrist's disc takes that wrist, unless the front hand's disc or a green
  fingertip covers the spot. Where the discs overlap, a near miss never takes the lower one. That the
  discs are painted there, in that order, and that the drag then slides that hand, is only tested.
- *Only tested:* the geometry. Fingers keep their lengths and stay on their palms, the two hands
  always overlap, a fidget is at most 9°, and the outline is dark just where a bone stops the light.
- *Only tested:* that each picture is of the right hands. The canvas is compared with the bones, at a
  hundred points or so, for the walker, the watchers on the rail, both parents, the flying hands,
  the baby in the cradle, and the shadows in the studio and under the light. The hands beside those
  shadows are checked at each finger that shows, and the red outline all around the hand that a
  parent gives. Every kind of portrait and small picture of a hand is compared whole. Each is tried
  with a few animals at rest. Of the fidgets on screen, only the walker's is seen to happen.
- *Only tested:* that the light's words for each hand's direction and for the wrists agree with the
  bones.

**Its abilities are judged from the outline alone.**
- *Proved:* two pairs of hands whose outlines have the same grid of cells, wherever it lies, are the
  same species, have the same height and width, and are alike to every wall, except that a cradle
  asks who was born. A species has just the features that were found in its outline. An animal's
  height and width are those of its outline's dark cells, plus one cell, rounded up to a millimeter.
  The check for eyes counts just the holes that cover 60 mm² or more of the grid.
- *Proved:* a walking animal's middle never gets into a hazard, or past it, without the feature that it
  takes. It's never in a doorway that's too low, and never skips one. Until it's in bed, the animal
  eats a crumb just when it comes within 45 units, and the crumb is at 35% to 85% of its height. One
  that can pass everything on the wall goes toward the lamp at full speed. Its features and its life
  size don't change on the way. Only an animal with jaws counts as having bitten the ribbon.
- *Proved:* a shadow has one label for each of its features, which names that feature and points to a
  place where it was found. That the labels reach the canvas is only tested.
- *Checked on every call:* each label is inside the picture, and clear of the others.
- *Only tested:* that there's always room for that, that no label hides a line or the dot that it leads
  to, and that nothing else covers a label.
- *Only tested:* finding each of the five features, eyes included. That's tried on shapes that are
  drawn without hands, just inside and outside each limit. The judged size is from 0.1 mm under to
  5.5 mm over the drawn one, and sliding both hands together changes neither species nor size. All 32
  species can be posed.
- *Only tested:* each hazard has its own picture, and gives way to its own feature. The ribbon is
  painted whole or bitten, and it's an eye that shines in the dark. The animal that each of the seven
  walls' hints describes can finish that wall.

**A baby always receives exactly one hand from each parent, with any small change recorded.**
- *Proved:* every baby in the family has two different, older parents. Its left hand is one's left,
  and its right hand is the other's right, apart from at most one joint. That joint moves by at most
  12 degrees or millimeters, and the record has its true value before and after. A nudge moves just
  its own joint, by its full amount or as far as the limit. Any two different members who are
  still here can have a baby, and no others. Adding to a family never removes or changes anyone.
- *Proved:* every screen asks for a baby only from the nursery's two parents, each on its own side.
- *Only tested:* that the nursery's parents are those who were picked, and that the record is printed
  rightly. So is chance: two babies in three get a nudge, and each hand, joint and amount is as likely
  as another.

**Nothing that the player only looks at, introduces or breeds changes who is walking, or how far it
has got.**
- *Proved:* a new walker is asked for only by picking one from the shelf or taking one to the wall, and
  only at the Wall with the light off, or on the way there. Only the Wall asks the walker to move.
  Other screens ask for a fresh start only for a dream or a new night.
- *Only tested:* that only the Take buttons take an animal to the wall, that only the Dream buttons
  start a dream, and that a change to the family doesn't start the walk again, unless the walker has
  gone. Each button of the other screens and of the light is pressed in the middle of a night's walk,
  with a no to any question, and the walker, its place, its size and its crumbs are compared. In a
  dream, that's tried with the hint's parents, a birth, the album and a new friend.

**A new night starts every tab afresh, and nothing else that another tab does restarts the walk, unless
it lets the walker go.**
- *Proved:* no introduction, birth or goodbye changes the count of nights that's saved with the family.
- *Only tested:* that a new night does change it, and all that a tab does then. Each screen is compared
  with a reloaded tab's, for a tab that hears every save and one that finds only the last. One that
  hasn't yet heard doesn't finish a wall, breed or let anyone go in the new night. Chromium's own Back
  and freezing were tried by hand.

**Short of a new night, nobody leaves without a yes to a question that names them, and Clover never
leaves.**
- *Proved:* every screen asks for a goodbye only after a yes to "Let … go?", with that animal's name. A
  goodbye takes just the animal that was meant, if it's still in its place and isn't Clover, and
  changes nobody else. Nothing else that can be done to a family takes anyone away, and every family
  has Clover. A new night is asked for only after a yes to some question.
- *Only tested:* that a new night has a question of its own. So are the rest of a goodbye's question,
  and that it's withdrawn when another tab makes it untrue.

**An animal that has been let go stays off the shelf, and its name isn't given again that night.**
- *Proved:* nothing that can be done to a family brings anyone back, renames them or changes their
  order. The name that's chosen for a newcomer is the next on the list, counting those who have gone,
  and a posed friend gets that name. No hint names an animal that has gone.
- *Only tested:* that a baby gets the name that was chosen, and that the first 200 names all differ. So
  are that a goodbye is saved and shared by tabs, that the shelf, the rail, the nursery, the album and
  the morning leave the animal out, and who takes its place as the walker or a parent.

**An animal with every tick but the crumbs' can finish that wall, and one that lacks any other tick
can't.**
- *Proved:* an animal has a wall's height just if, for each crumb and each doorway, some zoom of the
  lamp suits it. The least height that's given has it, and no smaller one does. On each of the seven
  walls and the 32 dreams, an animal that has the height and the features, and suits the bed, can be
  led to the end from wherever it is. No other ever finishes. An animal suits a dream's cradle just if
  it's a baby of that species.
- *Only tested:* that the night's cradles take only babies, and that the list's ticks and figures and
  the offers of help follow these rules. The pointer and the keys lead an animal to bed on the first
  and last walls and in two dreams. No animal is too tall for a wall: none can be over 413 mm, and
  every wall takes that. Each of the 32 dreams is tested for its hazards, its 150 mm, a layout of its
  own and a pale sky.

**A page has a star just when a baby of that species has finished its dream since the night began.**
- *Proved:* a walk earns a page's star just if it's that species' dream, it's over, and the page has
  none. Only a baby of that species that has eaten every crumb earns one. No walk takes away a star, or
  changes its name.
- *Only tested:* that a finished dream gets its star with the walker's name, that stars are saved and
  shared by tabs, that a new night clears them, what the album shows, and who gets the ending.

**From any family, following a dream's hint leads to a baby that can finish it, after at most two new
friends and one birth with nothing changed.**

For each dream, the hint has two poses of its own to offer, called donors.
- *Proved:* if the donors' baby could finish the dream, following the hint leads within those steps to
  an animal with the hands to finish it. The hint is the first of the three kinds that applies, with the
  earliest baby, parents or classic.
- *Checked on every call:* neither donor is of the dream's species.
- *Only tested:* that the donors' baby can finish, which is tried for all 32 dreams, and that the hint
  tells babies from grown-ups. So are that the page shows the hint for the present dream and family,
  that its buttons do as they say, and that a donor's fingers can be dragged into their rings. That the
  page keeps moving meanwhile was measured by hand.

**A sleeper fits its bed.**
- *Proved:* once the walk is over, the lamp draws back a step at a time, until the sleeper fits or the
  lamp can go no further. It leaves a sleeper that already fits as it is.
- *Only tested:* what size counts as fitting, and that even the largest animal can shrink to it. On the
  last wall, at three sizes of window, the sleeper is painted at that size and clear of the card.

**A pose of the player's own isn't lost by starting on another.**
- *Proved:* it's put aside, and stays there until it's brought back or a newer one of the player's
  takes its place. Only one is kept aside, and any pose that the player has changed counts as their
  own. So moving one finger of a classic, and then finishing or leaving it, loses the older pose.
- *Only tested:* that every button in the studio goes by this, and that it outlasts a reload.

*Checked at run time:* a saved family is checked against the limits and the pedigrees when it's read.
If it breaks one, the page says so, and starts again with the rabbit. The damaged text stays in the
browser's storage, under "family.unread".

*Not checked:* the details of the hazards' pictures, most of the furniture and the dreams' scenery,
and the sound of the chimes.

## Where the brief was silent

- Hands are flat and parallel to the wall, so the lamp only magnifies their outline.
- An animal is judged at rest, at life size and facing right, on a grid of 2.5 mm. Its height and
  width are read from that grid too. That height is shown beside the features of the walker, a newborn
  and the pose that's being made. A hole under 60 mm² isn't an eye. The other measurements are at the
  top of site/src/rules/anatomy.stet.
- Any animal can use its features, but from nine o'clock the bed is a cradle, and only a baby can
  finish the wall.
- Two babies in three get a nudge to one joint, which can gain or lose them a feature.
- "Dream" starts its dream from the beginning, even if that dream was under way.
- A friend that the hint asked for is taken to meet the rabbit, like any other. The next hint is at the
  Wall.
- A sleeper fits if it's at most 140 of the picture's units wide and 100 tall. The card is to its left,
  or in a narrow window under the picture.
- The question before a goodbye is withdrawn if another tab makes it untrue: the animal has gone, or it
  has become or stopped being the only one of its species.
- "Let … go" is in the corner of the picture, or under it in a narrow window, since the panel is full.
- The nursery calls a baby a new species if no other of that species was here when it was born. If a
  parent is let go, the cradle is emptied, as for any change of parents, and the baby stays on the shelf.
- A press on a wrist's disc takes the wrist even inside a fingertip's white ring. That finger can
  be taken from just beside the disc, or moved with the sliders.
- For someone who asks for less motion, the animals don't fidget.

## The code

site/src/rules/ has the rules, with no vars or views. A pose (`hand`) becomes `bones`, which cast a
`shadow`, in which `anatomy` finds the features. `family` has inheritance and goodbyes, `walk` has the
game, `finishing` proves who can finish a wall, and `bench` keeps the pose that's being made. `dreams`
lays out the dreams, and `stars` keeps their credits. `hints` chooses a baby, parents or one of the
`friends`, whose donors get their hands from `ideals`, and `following` proves where that leads.
site/src/paint/ draws things. In site/src/, `home`, `play`, `studio`, `nursery` and `dream_hint` hold
the state, each `_scene` paints the canvas, and each `_screen` is a view.

The page uses Stet's look, tabs, dialog and icons. It leaves out widgets/shortcuts, since the arrow
keys are held and not pressed, and extra/gestures, since nothing is panned or pinched. It leaves out
widgets/toasts too, because the caption under the picture gives the news.
