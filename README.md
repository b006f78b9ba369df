# All the Children or None

An international school's admissions list that follows whole families. Officers enter each family, its children's grades and whether it would accept a partial offer. The app walks the list in order, and shows who can be offered places, which grade blocks the rest, and where one more place would admit several siblings. The registrar sets the places, makes the offers and records the answers.

    ADMIN_EMAIL=you@example.com ADMIN_PASSWORD=… stet run --watch    # then open http://127.0.0.1:8081

Sign in, set the numbers under **Places**, and invite a registrar and some officers under **People**. Until mail is set up, each invitation's link is printed in the terminal. This needs Node 22.15 or later, and one test script needs Python 3.

[NOTES.md](NOTES.md) has the rules, and says who may do what.

## What's proved
`stet prove` shows that no mutation can break these. They're also checked on every save.
- No grade has more children offered or accepted than it has places.
- The children of an all-or-none family always have the same status, so they're offered every place at once, or none.
- No application is removed or renumbered, and a new one gets the next number.
- Only a registrar or an admin sets the places, or gives, confirms or frees one.
- Each change to a family or to the places adds to the history. Lines are only added in the caller's name, and are never altered. What they say is only tested.

Those proofs trust Stet's store to make one change at a time, and rely on a check, made on every call, that the stored family is sound.

These are proved of the functions that decide. That the server gives them the right rows, and then saves and shows their answers, is only tested.
- The walk gives each family, in order, what it can take of the places that those ahead have left. Its proposals never add up to more than is free.
- Any answer but an acceptance frees every place in the offer, and leaves those accepted earlier.

The compiler checks that only one function can open a family's saved contact details. It takes a signed-in user.

## What's only tested
`stet test --scripts` covers the rest, including:
- That an offer has to be just what the walk proposes, and that a family that's passed over keeps its position.
- The blocking grades, "One more place", deadlines, duplicates, and the figures on the screens.
- Outdated screens, people acting at once, lost replies, crashes, and that a visitor sees nothing.
- A list of 2,000 families. Each query reads the whole list, so the app suits one school and not a district.

## Reading the code
Start with share/family.stet for the data, src/walk.stet for the walk, and src/state.stet for the rules. src/access.stet says who may do what, and the other files in src/ export what the screens in site/src/ call. src/school.tests has the small school that most scenes use.

The page uses Stet's look, data tables, dialogs, menus, toasts, tooltips and icons. It leaves out extra/sortable, since nobody may reorder the list; the combobox, since 15 grades fit a plain select; and tabs and panes, since each screen has its own address and scrolls as one page.

## Putting it online
Stet's pages are experimental, and `stet doc KNOWN.pages` lists their known bugs.

For a hosting service, run `stet release --verify --target x86_64-linux-gnu` and then `stet deploy docker`, which adds a Dockerfile and out/backup. Ship everything in out/, and give it these settings. `stet doc DEPLOY BACKUPS` has the rest.
- HOST=0.0.0.0 serves other machines, and PORT is 8080 by default. HOSTS lists the names that people call it by, separated by commas, such as notes.example.com or a router's nas.lan or nas.fritz.box. The server refuses any other, apart from an address or a local name such as localhost.
- STET_BEHIND_PROXY=https says that a proxy in front of it handles TLS. With no proxy, as on a local network, set it to `none`. Passwords and cookies then travel unencrypted.
- DATA is the folder that it saves in, which has to be on a disk that lasts. After the first start, set DATA_THERE=1, so that it won't start empty if that disk is missing. Back it up with `out/backup --from FOLDER --to NEW_FOLDER`, and never with cp.
- ADMIN_EMAIL and ADMIN_PASSWORD add an admin. Use an address that's yours, since its mail can reset the password. If no admin can sign in, a new address adds another.
- SMTP is the mail relay's HOST:PORT, and SMTP_LOGIN is user:password@HOST if it needs a login. MAIL_FROM is the sender's address, and SITE_URL is where a mail's links lead.
