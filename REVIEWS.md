# Reviews

## 2027-01-09, of b0bd2d8

I read the code and drove the built page in Chromium. There are two bugs, and neither loses data.

### Bugs, worst first

**1. An old copy undoes a correction that came by Add from copies.**

- Input: on a laptop, change the seals' starter name to "natsik" from "Anaana", and save week1.json.
  Correct it to "natsiq", and save week2.json. On the class's computer, which has the starter, add
  from week2.json. The picture has "natsiq". Then add from week1.json.
- Right answer: "natsik" starts unticked, with our "natsiq" beside it. It's another version of one of
  our names, and ours isn't as the starter has it (README.md, "Everything starts ticked"). That
  exception was asked for "so that old copies don't undo our corrections". The page does just this if
  week2.json was opened instead of added.
- What it did: "natsik" starts ticked. Only the starter's name is shown as "Our version", and
  "natsiq" is nowhere in the list. After Add, the picture has the misspelling, and so do answers that
  use local names. If the class has removed the starter's name in between, "natsik" is still ticked,
  with no version of ours beside it.
- Links do the same, and then an answer changes. On the laptop, take Summer off Wolves eat Caribou,
  make its source "Ataata", and save. Take Winter off too, and save again. Here, add the second copy
  and remove the starter's link. In winter, fewer Wolves is No short route for Caribou. The first
  copy's link then starts ticked, with nothing beside it, and after Add it's Likely to rise.

**2. The capital that begins a sentence can give two living things one name.** It takes rare names.

- Input: Arctic cod have the local name "Uugaq". A living thing called "uugaq", with no local name,
  eats Arctic cod in summer. Tick Use local names, and ask about fewer Arctic cod for uugaq.
- Right answer: a sentence that tells the two apart. A local name that another would be called too,
  letter for letter, isn't left to stand alone (README.md, "If any other in the web").
- What it did: "Uugaq eat Uugaq, so they would have less food."

### For the owner to decide

I saw each of these. They look deliberate, or README.md names the gap.

- **Two folders on one server share one web.** With the site in grade5/ and grade6/, a name that's
  added in one is in the other, in the same browser. README.md says "any folder", and gives no limit.
- **A stray space hides a shared name.** With "Iqaluk" for cod and "Iqaluk " for char, neither gets
  brackets, so a route runs from "Fewer Iqaluk" to "More Iqaluk ". Phone keyboards add such spaces.
- **One arrow press makes the starter worth keeping.** Go back to the starter, nudge Wolves, and start
  an empty web. The nudged starter is now the kept web, and the term's work is only in Undo.
- **A tab that couldn't save stays that way once another tab has saved,** even when there's room
  again. Its warning stays up, but doesn't say why, or that the other tab's work is missing from it.
- **Remove doesn't warn of another tab's correction,** as Save does, and takes it away unseen. Save
  doesn't warn that another tab has removed the name, and puts it back.
- **Renaming a living thing that was matched by its name brings a twin.** Both computers add Ravens,
  we add from theirs, and rename ours. The same copy then offers "Ravens" again, ticked.
- **A name that we removed comes back ticked** from an old copy.
- **"All year" doesn't count as typing,** so Escape closes the form and drops that change.

### Tried, with nothing found

- Answers: 72 questions on random webs with clashing local names, against a separate search, and
  living things that eat each other. The picture on a laptop and in print, and routes on a phone.
- Files: cut short, empty, not JSON and with a byte order mark. Replacing a web and bringing it back.
- Storage: full, unreadable, both at once, and a server with plain HTTP. Double clicks on Replace
  and Save didn't get past their warnings.
- The notebook: sources with commas and other punctuation in its filters. It printed all of 625 links.
- Size: with 100 living things and 2,000 links, a question, a season or an arrow press took under a
  second. With 300 and 5,000, a season or an arrow press took about 3.5 seconds.

## 2027-01-09, a second review, of 158bb4b

I read the code, and drove the built page in Chromium where the review above hadn't. I found no new
bug. The code hasn't changed since that review, so its two bugs are still open.

### For the owner to decide

I saw each of these, and none breaks a rule in README.md. The first two could hurt most.

- **A laptop's first copy wins over its later ones.** Every copy is saved as who-eats-whom.json, and
  a browser calls the next one "who-eats-whom (1).json", which Add from copies reads first. Say the
  first has a new name for the seals, "natsik", and the second has corrected it to "natsiq". Add from
  both at once. Both start ticked, nothing says that they're versions of one name, and the picture
  ends up with "natsik". A link that was corrected between the copies arrives twice, in either order.
  With Winter taken off Wolves eat Lemmings, fewer Wolves is still Likely to rise for them in winter,
  where the second copy alone gives No short route. Unlike bug 1 above, neither version is ours yet.
- **Opening the same copy twice loses the kept web.** Open a pupil's copy, and the term's work is
  kept. Reload, and open that copy again. Nothing on the screen changes, but the kept web is now that
  same copy, and there's nothing to undo. The question does say that only the last web is kept.
- **Searching the notebook for a season misses the links that are "All year".** On the starter,
  "summer" finds 11 of summer's 21 links, and Ringed seals eat Arctic cod isn't among them.
- **A double space makes a twin.** The form takes "Arctic", two spaces and "cod" as a new name. The
  lists in the link form and the question then have "Arctic cod" twice, with no way to tell which.
- **Arrow keys can drop whom a question is about.** With fewer Arctic cod for Arctic foxes, press Down
  twice on Arctic cod. That passes through the foxes, and gives fewer Belugas for everyone.
- **On a phone, a center's food can cover its caption.** At 390 wide, with eleven foods below the
  center, the third row lies over "What they eat in summer".

### Tried, with nothing found

- The question as the web changes under it: 780 random steps, with renaming, removing, new links,
  Undo, Redo and the trail. The lists, marks and verdicts agreed with a separate search each time.
- Storage: killing the browser just after a save or a replacement, a clock set back a year, storage
  that's blocked, a frozen tab, and coming back to a tab by Back.
- Typing: syllabics through an input method, edits in mid-word, markup and control characters, Enter
  with the pointer over a suggested source, and Escape five times. Double clicks on Remove and Save.
- Adding from copies: dropping a picture and a folder among them. Thirty copies with 3,000 new
  entries were listed in 1.5 seconds, and added in about one.
- Looks: dragging while zoomed in and by touch, a class's web of 34 living things, dark mode, and PDFs
  of an answer and of a notebook with a long note. The browser in Inuktitut, French and Arabic, and
  the season on the last evening of February in Iqaluit.
