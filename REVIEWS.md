# Reviews

## 2027-01-09, of b0bd2d8

I read the code and drove the built page in Chromium. There are two bugs, and neither loses data.

### Bugs, worst first

**1. An old copy undoes a correction that came by Add from copies.**

- Input: on a laptop, change the seals' starter name to "natsik" from "Anaana", and save week1.json.
  Correct it to "natsiq", and save week2.json. On the class's computer, which has the starter, add
  from week2.json. The picture has "natsiq". Then add from week1.json.
- Right answer: "natsik" starts unticked, with our "natsiq" beside it. It's another version of one of
  our names, and ours isn't as the starter has it (README.md, "Everything starts ticked"). That
  exception was asked for "so that old copies don't undo our corrections". The page does just this if
  week2.json was opened instead of added.
- What it did: "natsik" starts ticked. Only the starter's name is shown as "Our version", and
  "natsiq" is nowhere in the list. After Add, the picture has the misspelling, and so do answers that
  use local names. If the class has removed the starter's name in between, "natsik" is still ticked,
  with no version of ours beside it.
- Links do the same, and then an answer changes. On the laptop, take Summer off Wolves eat Caribou,
  make its source "Ataata", and save. Take Winter off too, and save again. Here, add the second copy
  and remove the starter's link. In winter, fewer Wolves is No short route for Caribou. The first
  copy's link then starts ticked, with nothing beside it, and after Add it's Likely to rise.

**2. The capital that begins a sentence can give two living things one name.** It takes rare names.

- Input: Arctic cod have the local name "Uugaq". A living thing called "uugaq", with no local name,
  eats Arctic cod in summer. Tick Use local names, and ask about fewer Arctic cod for uugaq.
- Right answer: a sentence that tells the two apart. A local name that another would be called too,
  letter for letter, isn't left to stand alone (README.md, "If any other in the web").
- What it did: "Uugaq eat Uugaq, so they would have less food."

### For the owner to decide

I saw each of these. They look deliberate, or README.md names the gap.

- **Two folders on one server share one web.** With the site in grade5/ and grade6/, a name that's
  added in one is in the other, in the same browser. README.md says "any folder", and gives no limit.
- **A stray space hides a shared name.** With "Iqaluk" for cod and "Iqaluk " for char, neither gets
  brackets, so a route runs from "Fewer Iqaluk" to "More Iqaluk ". Phone keyboards add such spaces.
- **One arrow press makes the starter worth keeping.** Go back to the starter, nudge Wolves, and start
  an empty web. The nudged starter is now the kept web, and the term's work is only in Undo.
- **A tab that couldn't save stays that way once another tab has saved,** even when there's room
  again. Its warning stays up, but doesn't say why, or that the other tab's work is missing from it.
- **Remove doesn't warn of another tab's correction,** as Save does, and takes it away unseen. Save
  doesn't warn that another tab has removed the name, and puts it back.
- **Renaming a living thing that was matched by its name brings a twin.** Both computers add Ravens,
  we add from theirs, and rename ours. The same copy then offers "Ravens" again, ticked.
- **A name that we removed comes back ticked** from an old copy.
- **"All year" doesn't count as typing,** so Escape closes the form and drops that change.

### Tried, with nothing found

- Answers: 72 questions on random webs with clashing local names, against a separate search, and
  living things that eat each other. The picture on a laptop and in print, and routes on a phone.
- Files: cut short, empty, not JSON and with a byte order mark. Replacing a web and bringing it back.
- Storage: full, unreadable, both at once, and a server with plain HTTP. Double clicks on Replace
  and Save didn't get past their warnings.
- The notebook: sources with commas and other punctuation in its filters. It printed all of 625 links.
- Size: with 100 living things and 2,000 links, a question, a season or an arrow press took under a
  second. With 300 and 5,000, a season or an arrow press took about 3.5 seconds.
