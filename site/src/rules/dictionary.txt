a: uh
absolutely: a b s uh l oo t l ee
act: a k t
ahoy: uh h oy
alone: uh l oh n
am: a m
and: a n d
annoy: uh n oy
ant: a n t
anything: e n ee th i ng
appalling: uh p aw l i ng
apple: a p uh l
are: ah r
ask: a s k
asking: a s k i ng
at: a t
ate: ay t
auto: aw t oh
baby: b ay b ee
back: b a k
bad: b a d
baker's: b ay k er z
banana: b uh n a n uh
bat: b a t
beak: b ee k
bean: b ee n
bee: b ee
bike: b eye k
bird: b er d
bite: b eye t
black: b l a k
boat: b oh t
boats: b oh t s
body: b ah d ee
bone: b oh n
bores: b aw r z
boston: b aw s t uh n
bottom: b ah t uh m
boy: b oy
breakfast: b r e k f uh s t
breath: b r e th
buried: b e r ee d
cage: k ay j
cake: k ay k
can: k a n
candy: k a n d ee
cannon: k a n uh n
cannot: k a n ah t
captain: k a p t uh n
carrot: k e r uh t
cat: k a t
caught: k aw t
certainly: s er t uh n l ee
cheese: ch ee z
chicken: ch i k uh n
circus: s er k uh s
coat: k oh t
cocoa: k oh k oh
coffee: k aw f ee
cookie: k uu k ee
cow: k ow
crab: k r a b
cracker: k r a k er
crackers: k r a k er z
cream: k r ee m
crime: k r eye m
crumbs: k r uh m z
dad: d a d
dairy: d e r ee
dawn: d aw n
dealer: d ee l er
delicious: d i l i sh uh s
did: d i d
do: d oo
dock: d ah k
dodo: d oh d oh
dog: d aw g
dot: d ah t
doubloons: d uh b l oo n z
down: d ow n
duck: d uh k
eat: ee t
egg: e g
eight: ay t
eleven: i l e v uh n
else: e l s
end: e n d
english: i ng g l i sh
everyone: e v r ee w uh n
eye: eye
feather: f e dh er
featherbeard: f e dh er b i r d
fellow: f e l oh
fish: f i sh
flag: f l a g
flew: f l oo
flu: f l oo
fluent: f l oo uh n t
fool: f oo l
foolish: f oo l i sh
for: f aw r
four: f aw r
friend: f r e n d
funny: f uh n ee
fuss: f uh s
girl: g er l
go: g oh
gold: g oh l d
good: g uu d
goodbye: g uu d b eye
goose: g oo s
grammar: g r a m er
grandma's: g r a n d m ah z
grill: g r i l
guilty: g i l t ee
had: h a d
happy: h a p ee
hate: h ay t
he: h ee
hear: h i r
heaven: h e v uh n
hello: h uh l oh
help: h e l p
hen: h e n
here: h i r
honestly: ah n uh s t l ee
house: h ow s
houseplant: h ow s p l a n t
humble: h uh m b uh l
i: eye
ice: eye s
ice-cream: eye s k r ee m
ill: i l
in: i n
insult: i n s uh l t
is: i z
it: i t
judge: j uh j
just: j uh s t
key: k ee
kind: k eye n d
kite: k eye t
knee: n ee
knight: n eye t
knock: n ah k
knot: n ah t
know: n oh
lady: l ay d ee
lawyer: l oy er
leave: l ee v
liar: l eye er
lie: l eye
lighthouse: l eye t h ow s
like: l eye k
loot: l oo t
love: l uh v
lunch: l uh n ch
mad: m a d
make: m ay k
makes: m ay k s
mammal: m a m uh l
man: m a n
massachusetts: m a s uh ch oo s i t s
mat: m a t
me: m ee
mean: m ee n
meat: m ee t
medical: m e d i k uh l
meet: m ee t
meow: m ee ow
mind: m eye n d
mine: m eye n
moat: m oh t
mom: m ah m
money: m uh n ee
monkey: m uh ng k ee
moo: m oo
moon: m oo n
mouse: m ow s
my: m eye
napped: n a p t
naughty: n aw t ee
neat: n ee t
need: n ee d
nest: n e s t
never: n e v er
night: n eye t
no: n oh
nobody: n oh b ah d ee
north: n aw r th
not: n ah t
note: n oh t
nothing: n uh th i ng
oak: oh k
odd: ah d
of: uh v
okay: oh k ay
on: ah n
one: w uh n
only: oh n l ee
oops: oo p s
other: uh dh er
owl: ow l
parrot: p e r uh t
patch: p a ch
peacock: p ee k ah k
peanut: p ee n uh t
penguin: p e ng g w i n
pie: p eye
pig: p i g
pirate: p eye r uh t
pizza: p ee t s uh
plant: p l a n t
please: p l ee z
plumage: p l oo m i j
plunder: p l uh n d er
plus: p l uh s
police: p uh l ee s
polly: p ah l ee
poop: p oo p
pot: p ah t
potato: p uh t ay t oh
pretty: p r i t ee
quack: k w a k
ran: r a n
rat: r a t
rather: r a dh er
resent: r i z e n t
robbing: r ah b i ng
rum: r uh m
said: s e d
scream: s k r ee m
sea: s ee
see: s ee
seed: s ee d
seventy: s e v uh n t ee
she: sh ee
ship: sh i p
shoulder: sh oh l d er
silly: s i l ee
since: s i n s
sing: s i ng
single: s i ng g uh l
sits: s i t s
six: s i k s
some: s uh m
sorry: s ah r ee
speak: s p ee k
speaking: s p ee k i ng
spoons: s p oo n z
squawk: s k w aw k
stale: s t ay l
star: s t ah r
steps: s t e p s
stink: s t i ng k
stole: s t oh l
strawberry: s t r aw b e r ee
stuffy: s t uh f ee
such: s uh ch
sun: s uh n
supper: s uh p er
swear: s w e r
swift: s w i f t
taco: t ah k oh
talk: t aw k
taught: t aw t
taut: t aw t
tea: t ee
team: t ee m
teapot: t ee p ah t
ten: t e n
thanks: th a ng k s
that: dh a t
the: dh uh
them: dh e m
there: dh e r
these: dh ee z
they: dh ay
thief: th ee f
thing: th i ng
think: th i ng k
thinking: th i ng k i ng
this: dh i s
thought: th aw t
through: th r oo
tidy: t eye d ee
tie: t eye
time: t eye m
tiny: t eye n ee
to: t oo
toad: t oh d
toast: t oh s t
toe: t oh
tomato: t uh m ay t oh
took: t uu k
touched: t uh ch t
treasure: t r e zh er
truth: t r oo th
turkey: t er k ee
twelve: t w e l v
two: t oo
underneath: uh n d er n ee th
until: uh n t i l
very: v e r ee
want: w ah n t
was: w uh z
we: w ee
weird: w i r d
were: w er
what: w uh t
who: h oo
why: w eye
will: w i l
wing: w i ng
wish: w i sh
won: w uh n
wood: w uu d
woof: w uu f
word: w er d
would: w uu d
wow: w ow
writing: r eye t i ng
yes: y e s
you: y oo
your: y aw r
