ABS ADO ADS ADZ AFT AHA AIL ALB ALP ALT AMP APP ASP
AUK AWL AWN AYE BAA BAH BAM BAP BIO BIZ BOB BOD BOO
BOP BOT BRA BRO BUM BUR BYE CAD CAM CAW CHI COL CON COO COP COS COX CUD CUR DAL DEB DEV DIE DIS DOC
DON DOS DUB DUD DUH DUN EEK EKE ELL EMS EON ERE ERG
ERR ETA FAB FAX FAY FEN FEY FEZ FIE FOB FOP FRO GAB
GAD GAG GAL GAR GAY GEE GIN GIT GNU GOB GOD GOO GUN HAG HAH HAW HEP HEW HEX HEY HIE HMM HOB HOD HON
HUH ICK IDS IFS ILK INS ION IRE IRK JAG JIB JUS JUT KEN KIP KOI LAM LAV LAX LEA LEE LEI LIB LOB LOO
LOP LOX LUG LUX LYE MAC MAR MAW MAX MEH MEW MIC MIL MOD MOM MOO MUM NAB NAH NAN NAY NEE NIT NIX NTH
NUB OAF OBI OFT OHM OHO OOH OPS ORC OVA PAP PAR PAS
PEC PEE PEP PER PHI PIC PIP PIX POI POO POW POX PRO
PSI PUG PUS PYX RAD RAH RAJ REF REM REP REV RHO ROC
ROE RUE SAC SAX SEC SEX SIC SIM SIN SIS SOD SOL
SOP SOT STY SUB SUE SUP TAD TAM TAO TAT TAU TEE THY TIC TIL TIS TIT TOD TOG TOM TOR TOT TUN TUT TUX
UGH UKE UMP UPS VAC VEG VEX VIA VIE VIM WAD WAN WEE
WEN WIZ WOO WRY YAP YAW YAY YEA YEN YEP YIN YIP YON
YUK YUM YUP ZAG ZAP ZED ZEE ZEN ZIG ZIT

ABED ABET ABLY ABUT ACED ACES ACHY ACME ACNE ACTS
ADDS ADZE AFAR AFRO AGAR AGES AGOG AGUE AHEM AHOY AIDE
AIDS AILS AIMS AIRS AKIN ALAS ALBS ALEE ALES ALGA ALMS ALOE ALPS ALTS ALUM AMEN AMMO AMOK AMPS ANEW
ANKH ANON ANTE ANTI ANTS APED APES APEX APPS APSE
AQUA ARCS ARIA ARID ARKS ARMS ARTS ARTY ARUM ASHY ASKS
ASPS ATOP AUKS AVER AVOW AWED AWES AWLS AWNS AWRY
AXED AXEL AXES AXON AYES BAAS BABE BADE BAGS BAHT BALK
BANE BANS BAPS BARB BARF BARS BATE BATS BAUD BAWL BAYS BEAU BECK BEDS BEES BEGS BERG BERM BETA BETS
BEVY BIBS BIDE BIDS BIER BIFF BILE BILK BINS BIOS BITS BLAB BLAH BLED BLEW BLOC BLOG BOAS BOBS BOCK
BODE BODS BOFF BOGS BOLA BOLE BOLL BOMB BONG BONK BOOR BOOS BOPS BOSH BOTS BOWS BOYS BOZO BRAD BRAE
BRAS BRAT BRAY BRED BRIE BRIG BRIO BROS BRUT BUDS BUFF BUGS BUMS BUNG BUNS BUNT BURG BURL BURP BURR
BURS BUSK BUTS BUTT BUYS BYES BYRE BYTE CABS CADS CAMS
CANS CANT CAPO CAPS CARB CARS CATS CAUL CAWS CEDE CHAD
CHAI CHAR CHIA CHIC CHIS CHIT CHOW CHUB CHUG CHUM CIAO CLEF CLEW CLOD CLOP CLOY COBS COCA COCK COCO
CODA CODS COED COGS COHO COIF COIR COKE COLS COMA
COMP CONK CONS COOS COOT COPS CORM COSH COSY COTE COTS
COUP COWL COWS CRAG CRAW CRED CROC CRUD CRUX CUBS CUDS CUED CUES CULL CULT CUPS CURS CURT CUSP CUSS
CUTS CYAN CYST CZAR DABS DACE DADO DADS DAFT DAIS
DALS DAMN DAMS DANG DANK DAUB DAYS DEAD DEAN DEBS DECO
DEEM DELI DELL DEMO DENS DEVS DEWS DEWY DHAL DHOW DIBS DIED DIES DIFF DIGS DIKE DILL DIMS DING DINS
DINT DIPS DIRK DISS DIVA DOCS DODO DOER DOFF DOGE DOGS DOJO DOLE DOLT DONG DONS DOPE DORK DORM DORY
DOSH DOSS DOTE DOTH DOTS DOUR DOZY DRAM DRAT DRAY DRUB DRUG DUBS DUDE DUDS DUES DUFF DULY DUMB DUNG
DUNS DUOS DUPE DYAD DYER DYES DYNE EARS EATS EAVE EBBS ECRU EDDY EDGY EELS EGGS EGGY EGIS EGOS EKED
EKES ELAN ELKS ELLS ELMS EMIR EMIT EMUS ENDS EONS EPEE ERAS ERGO ERGS ERRS ESPY ETAS ETCH EURO EVES
EWER EWES EXEC EXPO EYED EYES FADS FAFF FAIN FANS FATS FAUN FAUX FAVE FAZE FEES FEND FENS FESS FEST
FETA FETE FIAT FIBS FIEF FIFE FIGS FILO FINK FINS FIRS FITS FLAB FLAK FLAN FLAY FLOE FLOG FLUB FLUE
FLUX FOBS FOES FOGS FOGY FOPS FORA FORE FOXY FRAG FRAT FRIZ FURL FURS FUZZ GABS GADS GAFF GAGA
GAGE GAGS GALL GALS GAMY GAOL GAPS GARB GARS GASH GAWK GAWP GEEK GEES GELD GELS GELT GEMS GENT GETS
GHEE GIBE GIGS GILD GILT GINS GIRD GIRO GIRT GIST GITS GLAM GLIB GLOB GLOP GLUT GNUS GOAD GOBS GOBY
GODS GOER GOOF GOON GOOP GORE GORY GOSH GOTH GOUT GRAD GRAN GROG GROK GUFF GUMS GUNK GUNS GURU GUTS
GUYS GYMS GYRE GYRO HACK HAFT HAGS HAJJ HAKE HALE HAMS HANK HARK HART HASH HASP HAST HATH HATS HAWS
HAYS HECK HEFT HELL HEMS HENS HERS HEWN HEWS HICK HIED HIES HIND HIPS HITS HOBO HOBS HOCK HODS HOED
HOES HOGS HOMY HOPS HOVE HUBS HUCK HUED HUES HUFF HUGS HULA HULK HUMS HUNK HUTS HYPE HYPO IAMB IBEX
IBIS ICED ICES ICKY IDES IDLY IFFY ILIA ILKS ILLS IMAM IMPS INFO INKS INKY INNS IONS IOTA IRKS JABS
JAGS JAMB JAMS JAPE JARS JAVA JAWS JAYS JEAN JEER JELL JERK JETS JIBE JIBS JIFF JIGS JILT JINK JINX
JIVE JOBS JOCK JOEY JOGS JOHN JOSH JOTS JOWL JOYS JUDO JUGS JUKE JUTS KART KATA KEGS KELT KENO KENS
KERB KERF KEYS KHAN KIDS KILL KILO KINE KINK KINS KIPS KIRK KITH KITS KOHL KOIS KOLA KOOK KOTO LABS
LACY LADE LADS LAGS LAIN LAMA LAME LAMS LANK LAPS LASE LASS LATH LAUD LAVE LAVS LAWS LAYS LAZE LEAS
LEER LEES LEGS LEIS LEST LETS LEVY LEWD LICE LIDO LIDS LIED LIEF LIEN LIES LIEU LILT LIMN LIMO LIMY
LING LINO LIPS LIRA LIRE LISP LITE LOAM LOBS LOCH LOCI LOCO LODE LOGE LOGS LOIN LOLL LOON LOOS LOPE
LOPS LORN LOTH LOTS LOUT LOWS LUAU LUBE LUFF LUGE
LUGS LUST LYES LYNX LYRE MACE MACS MAGE MAGI MAIM MAMA
MANS MAPS MARL MARS MART MATH MATS MATT MAUL MAWS MAXI MAYO MEAD MELD MEME MEOW MESA META METE MEWL
MEWS MICA MICS MIDI MIEN MIFF MIKE MILS MILT MINI
MINK MINX MIRE MIRY MISO MITT MOBS MODS MOJO MOLD MOLL
MOLT MOMS MONO MOOS MOOT MOPE MOPS MORN MOSH MOTE
MOWN MOWS MUDS MUFF MUGS MULL MUMS MUON MURK MUSH MUSK
MUSS MUTT NAAN NABS NADA NAFF NAGS NANA NANS NAPE NAPS NARC NARY NAVE NAYS NEAP NERD NETS NETT NIBS
NICK NIGH NIPS NITS NOCK NODS NOEL NOIR NOPE NORI NOSH NOSY NOUS NOVA NUBS NUDE NUKE NULL NUNS
NUTS OAFS OAKS OAKY OARS OAST OATS OBIS OBIT ODDS
ODES OFFS OGEE OGLE OHMS OILS OINK OKRA OLEO OLIO ONES
ONUS ONYX OOHS OOPS OOZY OPTS OPUS ORBS ORCA ORCS
ORES ORYX ORZO OUCH OURS OUST OUTS OUZO OVUM OWED OWES
OWLS OWNS OXEN PADS PALL PALS PANS PAPA PAPS PARA
PARE PARS PATE PATS PAWL PAWS PAYS PEAS PECS PEED PEES
PEGS PELF PELT PEND PENS PENT PEON PEPS PERM PERP
PERT PESO PETS PEWS PHEW PHIS PICA PICS PIED PIES PIGS
PING PINS PIPS PITA PITH PITS PIXY PLEB PLOP POCK PODS POKY POMP PONE PONG POOH POOP POOS POPE POPS
POSY POTS POUF PRAM PRAT PREP PROF PROM PROS PROW
PSIS PUBS PUCE PUCK PUGS PUKE PUNK PUNS PUNY PUPA PUPS
PURL PUTS PUTT PYRE QUAD QUID QUIN QUIP RACY RADS
RAGA RAGS RAGU RAJA RAMS RAND RAPS RAPT RASP RATS RAYS
RAZE RAZZ REAM REDO REDS REEK REFS REMS REND REPS REVS RHEA RHOS RIAL RIBS RICK RIDS RIFE RIFF RIGS
RILE RILL RIME RIMS RIPS RIVE ROAN ROBS ROCS RODS
ROES ROIL ROMP ROOD ROPY ROTA ROTE ROTS ROUE ROUT ROUX
ROVE ROWS RUBE RUBS RUCK RUED RUES RUFF RUGS RUMP RUMS RUNE RUNS RUNT RUSE RUSK RUTS RYES SACS SAGO
SAGS SAKI SANS SAPS SARI SASS SATE SAWN SAWS SAYS SCAB SCAD SCAM SCAT SCOW SCUD SCUM SEAR SEAS SECS
SECT SEER SEES SEMI SERE SERF SETS SETT SEWS SEXY SHAD SHAG SHAH SHAM SHIM SHIV SHOD SHOO SHUN SIMS
SINE SINS SIPS SIRE SIRS SITS SKEW SKIS SKIT SKUA SLAG SLAT SLAW SLAY SLEW SLOB SLOE SLOG SLOP SLUB
SLUM SLUR SMUT SNIT SNOB SNOT SNUB SOBA SOBS SODS SOLS SOMA SONS SOPS SOTS SOUK SOWS SOYS SPAM SPAR
SPAS SPAT SPAY SPEC SPED SPEW SPIT SPRY SPUD STAB STAT STET STUD STYE SUBS SUCK SUDS SUED SUES SUET
SUMO SUMP SUMS SUNS SUPS SUSS SWAB SWAG SWAT SWIG SWOT SWUM SYNC TABS TADS TAEL TAGS TALC TAMP TAMS
TANG TANS TAPA TAPS TARE TARN TARO TARP TARS TATS TAUS TEAS TEAT TECH TEED TEEM TEEN TEES TEMP TENS
TERN THEE THEW THOU THRU THUG TICS TIES TIFF TIKE TIKI TINE TING TINS TIPI TIPS TIZZ TOED TOES TOFF
TOGS TOME TOMS TONG TONS TOON TOOT TOPI TOPS TORS TORT TOSH TOTE TOTS TOUT TOWS TOYS TRAD TREY TRIG
TROD TROY TRUG TSAR TUBS TUFA TUGS TUNS TUTS TUTU
TWEE TWIT TWOS TYKE TYPO TYRE TYRO UKES ULNA UMPS UNTO
UPDO UREA URIC URNS USES UVEA VACS VAMP VANS VAPE VATS VEAL VEEP VELD VEND VERT VETS VIAL VIBE VIED
VIES VILE VINO VIOL VISE VITA VIVA VLOG VOWS WACK
WADI WADS WAGS WAIF WALE WARE WARS WART WATT WAYS WEAL
WEAN WEBS WEDS WEIR WELT WEND WENS WETS WHAM WHEE
WHET WHEW WHEY WHIR WHIT WHIZ WHOA WHOM WHOP WHYS WIFI
WIGS WIKI WILE WIMP WINO WINS WIRY WITS WOAD WOES WOKS WOLD WOMB WONK WONT WOOF WOOS WORT WOWS WRIT
WUSS YAKS YAMS YANG YANK YAPS YAWL YAWS YEAH YEAS YECH YENS YETI YEWS YIPS YOGI YORE YOWL YUAN YUCK
YUKS YULE YURT ZAGS ZANY ZAPS ZEBU ZEDS ZEES ZETA ZIGS ZINE ZING ZIPS ZITI ZITS ZOOS

ABACK ABAFT ABASE ABASH ABATE ABBOT ABEAM ABETS ABHOR ABLER ABODE ABORT ABUSE ABUTS ABUZZ ACHED
ACHES ACIDS ACING ACMES ACRES ACRID ACTED ADAGE
ADDED ADDER ADDLE ADIEU ADIOS ADMIN ADZES AEGIS AERIE
AFFIX AFIRE AFOOT AFORE AFOUL AFROS AGAPE AGARS
AGATE AGAVE AGING AGONY AGORA AGUES AIDED AIDER AIDES
AILED AIMED AIOLI AIRED ALACK ALDER ALEPH ALGAL ALKYL ALLAY ALLOT ALOES ALOHA ALTOS ALUMS AMASS
AMBIT AMENS AMIGO AMINE AMINO AMISS AMITY AMOUR
AMPED AMPLY ANENT ANGST ANIMA ANIME ANION ANISE ANKHS
ANNAL ANNUL ANODE ANTED ANTES ANTIC ANTIS ANTSY AORTA APACE APHID APING APISH APNEA APSES APTLY
AQUAS ARCED ARDOR AREAL AREAS ARGON ARGOT ARIAS
ARMED ARRAS ARSON ARTSY ARUMS ASCOT ASHEN ASHES ASKED
ASKER ASKEW ASPIC ASSAY ASTER ASTIR ASYNC ATILT ATOLL ATOMS ATONE AUGER AUGHT AUGUR AUNTS AUNTY
AURAL AURAS AUTOS AVAIL AVAST AVERS AVIAN AVOWS
AWASH AWING AXELS AXIAL AXING AXIOM AXLES AXONS AZURE
BAAED BABEL BABES BACKS BADDY BAHTS BAILS BAIRN BAITS BAIZE BAKED BAKES BALDY BALED BALER BALES
BALKS BALKY BALLS BALMS BALSA BANAL BANDS BANDY BANES BANGS BANKS BANNS BARBS BARDS BARED BARER
BARES BARFS BARKS BARMY BARNS BARRE BASAL BASED BASER BASES BASKS BASSO BATED BATES BATHS BATTY
BAUDS BAWDY BAWLS BAYED BAYOU BEADS BEADY BEAKS
BEAMS BEANS BEARS BEATS BEAUS BEAUT BEAUX BEBOP BECKS
BEEFS BEEFY BEEPS BEERS BEERY BEETS BEFIT BEFOG BEGAT BEGET BEGOT BELAY BELCH BELIE BELLE BELLS
BELTS BENDS BENDY BENTO BERGS BERMS BERYL BESET
BESOM BESOT BESTS BETAS BETEL BEVEL BEZEL BIBLE BIDDY
BIDED BIDES BIDET BIERS BIFFS BIGHT BIGOT BIJOU BIKED BIKER BIKES BILES BILGE BILKS BILLS BILLY
BINDS BINGE BIOME BIOTA BIPED BIPOD BIRDS BITER BITES BITSY BITTY BLABS BLAHS BLASE BLEAR BLEEP
BLEST BLING BLINI BLIPS BLOAT BLOBS BLOCS BLOGS
BLOKE BLOOP BLOTS BLOWS BLOWY BLUED BLUER BLUES BLUEY
BLURS BOARS BOATS BOBBY BOCCE BOCKS BODED BODES BOFFO BOFFS BOGEY BOGGY BOGIE BOGUS BOILS BOLAS
BOLDS BOLES BOLLS BOLTS BOLUS BOMBS BONDS BONED BONES BONGO BONGS BONKS BONNY BOOBY BOOED BOOKS
BOOMS BOONS BOORS BOOTS BOOTY BOOZE BOOZY BORAX BORED BORER BORES BORIC BORNE BORON BOSOM BOSON
BOSSY BOSUN BOTCH BOULE BOUTS BOWED BOWEL BOWER BOWLS BOXED BOXES BOZOS BRACT BRADS BRAES BRAGS
BRANS BRANT BRATS BRAYS BRAZE BREAM BREVE BREWS
BRIER BRIES BRIGS BRILL BRIMS BRINY BRONC BROWS BRUIN
BRUIT BUBBA BUCKS BUFFO BUFFS BULBS BULGY BULKS BULLS BUMPH BUMPS BUNCO BUNGS BUNKS BUNTS BUOYS
BURGS BURKA BURLS BURNS BURPS BURQA BURRO BURRS
BURSA BUSBY BUSED BUSES BUSKS BUSTS BUSTY BUTCH BUTTE
BUTTS BUTTY BUTYL BUXOM BUZZY BYLAW BYRES BYTES BYWAY CABAL CABBY CABER CACAO CACTI CADDY CADGE
CADRE CAFES CAGED CAGES CAGEY CAIRN CAKED CAKES CAKEY CALLA CALLS CALMS CALVE CALYX CAMPS CAMPY
CANED CANES CANNA CANNY CANON CANST CANTO CANTS CAPED CAPES CAPON CAPOS CARAT CARBS CARDS CARED
CARER CARES CARET CARNY CAROB CAROM CARPS CARTS CASED
CASES CASKS CASTE CASTS CATTY CAULK CAULS CAVED CAVER
CAVES CAVIL CAWED CECUM CEDED CEDES CELLS CENTS CHADS CHAFE CHAFF CHAIS CHAPS CHARD CHARS CHARY
CHATS CHEEP CHEFS CHEMO CHERT CHEWS CHIAS CHILE CHINE CHINO CHINS CHIPS CHITS CHOCK CHOPS
CHOWS CHUBS CHUCK CHUFF CHUGS CHUMP CHUMS CHURL CILIA CIRCA CITED CITES CIVET CLACK CLADE CLAMS
CLANS CLAPS CLAVE CLAWS CLAYS CLEFS CLEWS CLIME CLIPS CLODS CLOGS CLOMP CLONK CLOPS CLOTS CLOYS
CLUBS CLUED CLUES CLUNK COALS COATI COATS COCAS COCKS COCKY COCOS CODAS CODEC CODED CODER CODES
CODEX CODON COEDS COHOS COIFS COILS COINS COIRS COKES COLAS COLDS COLIC COLTS COMAS COMBO COMBS
COMER COMES COMFY COMPS CONCH CONDO CONED CONES
CONEY CONGA CONIC CONKS COOED COOKS COOLS COOPS COOTS
COPED COPES COPRA COPSE CORDS CORED CORER CORES
CORGI CORKS CORMS CORNS CORPS COSTS COTES COTTA COUPE
COUPS COVEN COVES COVEY COWED COWLS COYLY COYPU COZEN CRABS CRAGS CRAMS CRAPE CRASS CRAWS CREDO
CREDS CREEL CREME CREWS CRIBS CRICK CRIER CRIES CROCS CROFT CRONE CRONY CROPS CROUP CROWS CRUDS
CRUET CRUMP CRUSE CUBBY CUBED CUBES CUBIT CUFFS CUING CULLS CULTS CUMIN CUPID CUPPA CURBS CURDS
CURED CURER CURES CURIA CURIE CURIO CURLS CURVY CUSHY CUSPS CUTER CUTIE CUTUP CYANS CYBER
CYNIC CYSTS CZARS DACHA DADDY DADOS DAFFY DALES DALLY DAMES DAMNS DAMPS DARED DARES DARKS
DARNS DARTS DATED DATES DATUM DAUBS DAUNT DAVIT DAWNS DAZED DAZES DEALS DEANS DEARS DEATH
DEBAR DEBTS DEBUG DECAF DECAL DECKS DECRY DEEDS DEEMS DEEPS DEFOG DEICE DEIFY DEIGN DEISM
DEIST DELIS DELLS DEMOB DEMON DEMOS DEMUR DENTS DESKS DETOX DEUCE DEVIL DHALS DHOTI DHOWS DIALS
DICED DICES DICEY DICTA DIETS DIFFS DIKES DILLS DILLY DIMES DINAR DINED DINES DINGS DINKY DINTS
DIODE DIPPY DIRER DIRGE DIRKS DIRTS DISCS DISHY DISKS DITSY DITZY DIVAN DIVAS DIVED DIVES DIVOT
DIVVY DJINN DOCKS DODGY DODOS DOERS DOFFS DOGES DOGGO DOGGY DOGMA DOILY DOJOS DOLED DOLES DOLLS
DOLOR DOLTS DOMED DOMES DONEE DONGS DONUT DOOMS DOORS DOOZY DOPED DOPES DOPEY DORKS DORKY DORMS
DOSED DOSES DOTED DOTES DOTTY DOULA DOUSE DOVES
DOWDY DOWER DOWNS DOWRY DOWSE DOYEN DOZED DOZER DOZES
DRABS DRAGS DRAMS DRAWS DRAYS DREAR DRECK DREGS
DRIER DRIES DRILY DRIPS DROID DROPS DROSS DRUBS DRUGS
DRUID DRUMS DRUNK DRUPE DRYAD DRYLY DUALS DUCAL DUCAT DUCHY DUCKS DUCKY DUCTS DUDES DUELS DUETS
DUFFS DUKES DULLS DULLY DUMPS DUMPY DUNCE DUNES DUNGS DUNKS DUNNO DUPED DUPES DUPLE DUSKS DUSTS
DWARF DWEEB DWELT DYADS DYERS DYING DYNES EARED EARLS EARNS EASED EASES EATER EAVES EBBED ECLAT
ECRUS EDEMA EDGED EDGER EDGES EDIFY EDITS EDUCE EGGED EGRET EIDER EKING ELAND ELATE ELEGY ELFIN
ELIDE ELVEN ELVES EMBED EMCEE EMEND EMERY EMIRS EMITS EMOJI EMOTE ENDED ENDUE ENEMA ENNUI ENROL
EPEES EPICS EPOXY ERECT ERGOT ERRED ESTER ETHER
ETHOS ETHYL ETUDE EUROS EVENS EVILS EWERS EXAMS EXECS
EXITS EXPAT EXPOS EXTOL EXUDE EXULT EXURB EYING
EYRIE FACED FACES FACTS FADDY FADED FADER FADES FAERY
FAFFS FAILS FAIRS FAKED FAKER FAKES FAKIR FALLS FAMED FAMES FANGS FARAD FARED FARES FARMS FASTS
FATED FATES FATTY FATWA FAUNS FAVES FAWNS FAXED FAXES FAZED FAZES FEARS FEATS FECAL FECES FEEDS
FEELS FEINT FELLA FELLS FELON FELTS FEMME FEMUR FENDS FERNS FERNY FESTS FETAL FETAS FETED FETES
FETID FETUS FEUDS FEZES FIATS FIBRE FICHE FICUS FIEFS FIFES FILCH FILED FILER FILES FILET FILLS
FILMS FILMY FILOS FILTH FINDS FINED FINER FINES FINIS FINKS FIRED FIRER FIRES FIRMS FIRTH FISTS
FITLY FIVER FIVES FIXED FIXER FIXES FLABS FLACK FLAGS FLANS FLAPS FLATS FLAWS FLAYS FLEAS
FLEER FLEES FLIES FLIPS FLITS FLOES FLOGS FLOPS FLOUT FLOWS FLUBS FLUES FLUKY FLUME FLUNK FLYBY
FLYER FOALS FOAMS FOGEY FOILS FOIST FOLDS FOLIO FOLKS FONTS FOODS FOOLS FOOTS FORDS FORES FORKS
FORMS FORTS FOULS FOUNT FOURS FOVEA FOWLS FOXED FOXES FRAGS FRATS FRAYS FREED FREER FREES FRETS
FRIES FRITZ FRIZZ FROGS FRUMP FRYER FUELS FUGAL FUGUE FULLS FUMED FUMES FUNDS FURLS FUROR FURZE
FUSED FUSES FUSTY GABBY GAFFE GAFFS GAGES GAILY GAINS GAITS GALAS GALES GALLS GALOP GAMED GAMER
GAMES GAMEY GAMIN GAMMA GAMMY GAMUT GANGS GAOLS GAPED GAPES GARBS GASES GASPS GASSY GATED GATES
GATOR GAUSS GAUZY GAWKS GAWKY GAWPS GAYER GAZED GAZER GAZES GEARS GEEKS GEEKY GELDS GELID GENES
GENII GENTS GENUS GEODE GERMS GERMY GETUP GHEES
GHOUL GIBED GIBES GIFTS GIGUE GILDS GILLS GILTS GIMME
GIRDS GIRLS GIRLY GIROS GISMO GISTS GIVES GIZMO GLACE GLEBE GLEES GLENS GLIAL GLITZ GLOBS
GLOOP GLOPS GLOWS GLUED GLUES GLUEY GLUON GLUTS GLYPH GNARL GNASH GNATS GNAWS GOADS GOALS GOATS
GODLY GOERS GOFER GOLDS GOLEM GOLFS GOLLY GONAD GONER GONGS GONNA GONZO GOODS GOODY GOOEY GOOFS
GOOFY GOONS GOOPS GOOPY GORED GORES GORSE GOTHS GOTTA GOUDA GOUTS GOUTY GOWNS GRABS GRADS GRAIL
GRAMS GRANS GRAYS GREBE GREYS GRIDS GRIFT GRINS GRIPS GRIST GRITS GROAT GROGS GROIN GROKS GROPE
GROWS GRUBS GRUMP GUANO GUFFS GULAG GULCH GULFS GULLS GULPS GUNKS GUNKY GUNNY GURUS GUSHY GUSTS
GUTSY GYRES GYROS HACKS HADST HAFTS HAIKU HAILS HAIRS HAJJI HAJJS HAKES HALAL HALLO HALLS HALON
HALOS HALTS HALVA HAMMY HANDS HANGS HANKS HANKY HAPLY HARED HAREM HARES HARKS HARMS HARPS
HARPY HARRY HARTS HASPS HATED HATER HATES HAULS HAUTE
HAVES HAWED HAWKS HAWSE HAZED HAZER HAZES HEADS HEALS
HEAPS HEARS HEATS HEEDS HEELS HEFTS HEIRS HELIX HELLS HELMS HELOT HELPS HEMPS HENNA HENRY
HERBS HERDS HERTZ HEWED HEWER HEXED HEXES HICKS HIDER HIDES HIGHS HIJAB HIKED HIKES HILLS
HILTS HINDS HINNY HINTS HIPPY HIRED HIRER HIRES
HISSY HIVED HIVES HOARY HOBOS HOCKS HOCUS HOGAN HOKEY
HOKUM HOLDS HOLED HOLES HOLEY HOMED HOMER HOMES HOMEY HOMIE HONED HONES HONKS HOOCH HOODS HOOEY
HOOFS HOOKS HOOKY HOOPS HOOTS HOPED HOPES HOPPY
HORNS HORSY HOSED HOSES HOSTA HOSTS HOTLY HOURS HOWDY
HOWLS HUBBY HUCKS HUFFS HUFFY HUGER HULAS HULKS HULKY HULLO HULLS HUMPH HUMPS HUMUS HUNKS HUNKY
HUNTS HURLS HURTS HUSKS HUSSY HYDRA HYDRO HYING HYMNS HYPED HYPER HYPES HYPOS IAMBS ICHOR ICIER
ICILY ICONS IDEAS IDIOT IDLED IDLER IDLES IDOLS IDYLL ILEUM ILIAC IMAGO IMAMS IMBED IMBUE IMPEL
INANE INAPT INBOX INCUS INDIE INFIX INFRA INKED INKER INSET INTER INTRO INURE IONIC IOTAS IRKED
IRONS ISLES ISLET ITEMS IVIED JABOT JADED JADES
JAILS JAMBS JAMMY JANKY JAPED JAPES JAVAS JAWED JEANS
JEEPS JEERS JELLO JELLS JEMMY JENNY JERKS JERKY JESTS JIBED JIBES JIFFS JIHAD JILTS JIMMY JINGO
JINKS JINNI JIVED JIVES JOCKS JOEYS JOHNS JOINS JOKED JOKES JOKEY JOLTS JOULE JOWLS JOWLY
JUKES JULEP JUMPS JUNCO JUNKS JUNKY JUNTA JUTES KABOB KALES KANJI KAPOK KAPPA KAPUT KARAT KARST
KARTS KATAS KAZOO KEBOB KEELS KEENS KEEPS KEFIR KELPS KELTS KENDO KENTE KERBS KERFS KETCH
KEYED KHANS KICKS KICKY KIDDO KIDDY KILLS KILNS
KILOS KILTS KINDA KINDS KINGS KINKS KINKY KIRKS KITED
KITES KIWIS KLUTZ KNEED KNEES KNELL KNISH KNITS KNOBS KNOTS KNOWS KNURL KOHLS KOLAS KOOKS KOOKY
KOPEK KORMA KOTOS KRAAL KRAFT KRILL KRONA KRONE
KUDOS KUDZU LACED LACES LACKS LADED LADES LAIRD LAIRS
LAITY LAKES LAMAS LAMBS LAMED LAMER LAMES LAMPS
LANDS LANES LAPIS LARDS LARDY LARGO LARKS LASED LASTS
LATEX LATHS LATKE LATTE LAUDS LAVAS LAVES LAWNS LAXER LAYUP LAZED LAZES LEACH LEADS LEAFS LEAKS
LEANS LEANT LEAPS LEEKS LEERS LEERY LEFTS LEFTY LEGGY LEGIT LEMMA LENDS LEPER LETUP LEVEE LEXIS
LIANA LIARS LIBEL LIBRA LICIT LICKS LIDOS LIEGE LIENS LIFER LIFTS LIKED LIKEN LIKES LILTS LIMBS
LIMED LIMES LIMNS LIMOS LIMPS LINED LINES LINGS
LINKS LINOS LINTS LIONS LIPID LIPPY LIRAS LISLE LISPS
LISTS LITER LITRE LIVED LIVEN LIVES LOACH LOADS
LOAFS LOAMS LOAMY LOANS LOATH LOBED LOBES LOCHS LOCKS
LOCUM LOCUS LODES LOESS LOFTS LOGES LOGIN LOGON LOGOS LOINS LOLLS LOLLY LONER LONGS LOOFA LOOKS
LOOMS LOONS LOONY LOOPS LOOPY LOOTS LOPED LOPES
LORDS LORES LOSES LOSSY LOTTO LOUGH LOUPE LOUSE LOUTS
LOVED LOVES LOWED LUAUS LUBED LUBES LUCKS LUCRE LUFFS LUGES LULLS LUMEN LUMPS LUNGS LUPIN LUPUS
LURED LURES LUREX LURID LURKS LUSTS LUSTY LUTES
LYCRA LYMPH LYRES MACES MACHO MACRO MAFIA MAGES MAGUS
MAIDS MAILS MAIMS MAINS MAKES MALES MALLS MALTS
MALTY MAMAS MAMBA MAMBO MAMMA MANED MANES MANGA MANGE
MANGY MANIC MANKY MANLY MANNA MANSE MANTA MARES MARKS MARLS MARTS MASER MASKS MASTS MATED MATES
MATEY MATHS MATTE MATTS MATZO MAULS MAUVE MAVEN MAXED MAXES MAXIM MAXIS MAYOS MAZES MEADS MEALS
MEALY MEANS MEATS MECCA MEETS MELBA MELDS MELEE MELTS MEMES MEMOS MENDS MENUS MEOWS MESAS MESON
METED METES METRE METRO MEWED MEWLS MEZZO MICAS MICRO
MIDDY MIDGE MIDIS MIENS MIFFS MIKES MILCH MILER MILES
MILKS MILLS MILTS MIMED MIMEO MIMES MINDS MINED MINES MINGY MINIM MINIS MINKE MINKS MINTS MIRED
MIRES MISOS MISSY MISTS MITER MITES MITRE MITTS MIXED MIXES MIXUP MOANS MOATS MOCKS MODAL MODES
MODUS MOGGY MOGUL MOIRE MOJOS MOLDS MOLDY MOLES MOLLS MOLLY MOLTS MOMMA MOMMY MONAD MONKS MONOS
MOOCH MOODS MOOED MOONS MOONY MOORS MOOTS MOPED
MOPER MOPES MOPEY MORAY MOREL MORES MORNS MORON MORPH
MOSEY MOTES MOTET MOTHS MOULD MOULT MOUSY MOVED MOVES MOWED MUCKS MUCKY MUCUS MUFFS MUFTI MULES
MULLS MUMPS MUONS MURKS MUSED MUSER MUSES MUSKS MUSKY MUSSY MUSTS MUTED MUTES MUTTS MUZZY MYNAH
MYRRH MYTHS NAANS NABOB NACHO NACRE NADIR NAIAD NAILS NAKED NAMED NAMER NAMES NANAS NAPES NAPPY
NARCS NATAL NATTY NAVES NAVVY NEAPS NEARS NEATH NECKS NEEDS NEONS NERDS NERDY NERVY NESTS NETTS
NEWEL NEWSY NEWTS NEXUS NICKS NINES NINNY NIPPY NITER NITRE NITRO NIXED NIXES NOBLY NOCKS NODAL
NODES NOELS NOHOW NOIRS NONCE NONES NOOKS NOONS NOOSE NORIS NORMS NOSED NOSES NOSEY NOTED NOTES
NOUNS NOVAS NUBBY NUDES NUKED NUKES NULLS NUMBS OAKEN OAKUM OARED OASTS OATEN OATHS OBEAH OBESE
OBEYS OBITS OBOES OCHER OCHRE OCTAL OCTET ODDER ODIUM ODORS ODOUR OFFAL OFFED OGEES OGLED OGLES
OGRES OILED OILER OINKS OKAPI OKAYS OKRAS OLDIE OLEOS OLIOS OMBRE OMENS OMITS OOHED OOMPH OOZED
OOZES OPALS OPENS OPINE OPIUM OPTED ORALS ORATE
ORCAS ORIEL ORRIS ORZOS OSIER OUSEL OUSTS OUTED OUTGO
OUTRE OUTRO OUZEL OUZOS OVALS OVARY OVATE OVENS OVERS OVINE OVOID OVULE OWLET OWNED OXBOW
OXEYE OXLIP PACED PACER PACES PACKS PACTS PADRE PAEAN PAGAN PAGED PAGER PAGES PAILS PAINS PAIRS
PALED PALER PALES PALLS PALLY PALMS PALMY PALSY PANES PANGS PANTO PANTS PANTY PAPAL PAPAS PAPAW
PAPPY PARAS PARCH PARED PARER PARES PARKS PARSE PARTS PASHA PASSE PASTS PASTY PATEN PATES PATHS
PATSY PATTY PAVED PAVER PAVES PAWED PAWLS PAWNS
PAYEE PAYER PEAKS PEAKY PEALS PEARS PEATS PEATY PECKS
PEEKS PEELS PEEPS PEERS PEEVE PEKOE PELTS PENAL PENCE PENDS PENNE PEONS PEPPY PERKS PERMS PERPS
PESOS PESTS PETER PEWEE PHAGE PHIAL PHLOX PHONY PHYLA PICAS PICKS PICOT PIERS PIGGY PIKER PIKES
PILAF PILAU PILED PILES PILLS PINED PINES PINEY PINGS PINKS PINKY PINOT PINTO PINTS PINUP PIOUS
PIPED PIPES PIPIT PIQUE PISTE PITAS PITHS PITON PLANS PLASH PLASM PLAYS PLEAS PLEBE PLEBS PLIED
PLIER PLIES PLINK PLODS PLONK PLOPS PLOTS PLOWS PLOYS PLUGS PLUMS PLUMY PLUNK POCKS PODGY PODIA
POEMS POESY POETS POKED POKES POKEY POLED POLES POLIO POLLS POLOS POLYP POMPS PONDS PONES PONGS
POOCH POOHS POOLS POOPS POPES PORED PORES PORKS PORKY
PORTS POSED POSER POSES POSIT POSSE POSTS POTTY POUFS
POURS POUTS POUTY POXES PRAMS PRATE PRATS PRAYS PREPS PREYS PRIED PRIES PRIMA PRIMO PRIMP PRION
PRIVY PRODS PROFS PROLE PROMO PROMS PROPS PROWS PRUDE PSHAW PSYCH PUBIC PUCES PUCKS PUDGY PUFFS
PUKED PUKES PUKKA PULLS PULPS PULPY PUMAS PUMPS PUNKS PUNKY PUNNY PUNTS PUPAE PUPAL PUPAS PURER
PURLS PURRS PUTTS PYGMY PYLON PYRES QUADS QUAFF QUANT QUARK QUASH QUASI QUAYS QUEER QUERN
QUESO QUIDS QUIFF QUINS QUINT QUIPS QUIRE QUITS QUOIN QUOIT QUOTH RABBI RABID RACED RACES RACKS
RADII RADIX RADON RAFTS RAGAS RAGED RAGES RAGUS
RAIDS RAILS RAINS RAJAH RAJAS RAKED RAKES RAMEN RAMIE
RAMPS RANDS RANDY RANGY RANKS RANTS RARER RASPS RASPY RATED RATER RATES RATTY RAVED RAVEL RAVER
RAVES RAWER RAWLY RAZED RAZES READS REAMS REAPS REARM REARS REBAR REBID REBUS REBUT RECCE RECON
RECTO RECUT REDID REDOX REDUX REEDS REEDY REEFS REEKS REELS REEVE REFIT REFIX REGEX REHAB REIFY
REINS REJIG RELET RELIT REMAP REMIX RENAL RENDS RENTS RERAN RERUN RESAT RESAW RESEW RESIT RESTS
RETCH RETIE RETRY REVUE RHEAS RHEUM RIALS RICED
RICER RICES RICKS RIDES RIFFS RIFTS RIGOR RILED RILES
RILLS RIMED RIMES RINDS RINGS RINKS RIOTS RIPER RISER
RISES RISKS RITES RITZY RIVEN RIVES ROACH ROADS ROAMS
ROANS ROARS ROBED ROBES ROCKS ROGER ROILS ROLES ROLLS ROMAN ROMPS RONDO ROODS ROOFS ROOKS ROOMS
ROOTS ROPED ROPER ROPES ROPEY ROSES ROSIN ROTAS ROTES ROUES ROUTS ROVED ROVES ROWAN ROWED ROWEL
ROWER RUBES RUBLE RUCHE RUCKS RUDER RUFFS RUING RUINS RULED RULES RUMEN RUMMY RUMPS RUNES RUNGS
RUNIC RUNNY RUNTS RUNTY RUPEE RUSES RUSKS RUSTS RUTTY SABER SABOT SABRE SACKS SAFES SAGAS SAGER
SAGES SAGGY SAGOS SAHIB SAILS SAITH SAKES SAKIS SALES SALLY SALTS SALVO SANDS SANER SAPPY
SARAN SARGE SARIS SASSY SATAY SATED SATES SATYR SAUTE SAVED SAVER SAVES SAVOY SAWED SAXES SAYER
SCABS SCADS SCAMS SCANS SCARS SCATS SCHWA SCION SCOWS SCRAM SCREE SCRIM SCRIP SCROD SCRUM SCUDS
SCULL SCUMS SCURF SEALS SEAMS SEAMY SEARS SEATS SEBUM SECTS SEDGE SEDUM SEEDS SEEDY SEEKS SEEMS
SEEPS SEERS SEGUE SEINE SELLS SEMIS SENDS SENNA SEPAL SERFS SERGE SERIF SERVO SETTS SEWED SEXED
SEXES SHADS SHAGS SHAHS SHALT SHAMS SHEDS SHEIK SHERD SHIED SHIER SHIES SHILL SHIMS SHINS SHIPS
SHIRR SHISH SHIVS SHOED SHOES SHOOS SHOPS SHOTS
SHOWS SHUCK SHUNS SHUSH SHUTS SHYER SIBYL SIDED SIDES
SIDLE SIFTS SIGHS SIGIL SIGMA SIGNS SILKS SILLS SILOS SILTS SILTY SINES SINGS SINKS SINUS SIRED
SIRES SISAL SISSY SITAR SITED SITES SITUP SIXES
SIZED SIZER SIZES SKEET SKEWS SKIDS SKIED SKIES SKIMS
SKINK SKINS SKINT SKIPS SKIRL SKITS SKIVE SKUAS SLABS SLAGS SLAIN SLAKE SLAMS SLAPS SLATS SLAVE
SLAWS SLAYS SLEDS SLEWS SLIMS SLIPS SLITS SLOBS SLOES SLOGS SLOOP SLOPS SLOTS SLOWS SLUBS SLUGS
SLUMS SLUNK SLURS SLYER SMARM SMITE SMOGS SMOTE SMUTS SNAFU SNAGS SNAKY SNAPS SNARK SNICK SNIPS
SNITS SNOBS SNOOD SNOOT SNOTS SNOWS SNUBS SNUCK SNUGS SOAKS SOAPS SOARS SOBAS SOCKS SODAS SOFAS
SOFTY SOILS SOLED SOLES SOLOS SOMAS SONGS SONNY SOOTH SOOTS SOPPY SORER SORES SORTA SORTS SOUGH
SOUKS SOULS SOUPS SOUPY SOURS SOUSE SOWED SOWER SPACY SPAKE SPAMS SPANK SPANS SPARS SPASM SPATE
SPATS SPAYS SPECS SPEWS SPIED SPIEL SPIES SPILT SPINS SPITS SPLAY SPOOR SPOTS SPRAT SPRIT SPROG
SPRUE SPUDS SPUME SPUNK SPURS SQUAB SQUIB STABS
STAGS STAGY STAID STAPH STARS STATS STAYS STEAD STEIN
STELA STELE STEMS STENO STENT STEPS STETS STEWS STIES STILE STIRS STOAT STOMA STOPS STOUP STOWS
STREP STREW STROP STUBS STUDS STUNK STUNS STYES STYLI SUCKS SUDSY SUETS SUING SUITS SULKS
SULLY SUMAC SUMOS SUMPS SUNUP SUPRA SURER SURFS SUTRA SWABS SWAGS SWAIN SWALE SWAMI SWANK SWANS
SWAPS SWARD SWASH SWATH SWATS SWAYS SWEDE SWIGS SWILL SWIMS SWOTS SYLPH SYNCH SYNCS SYNOD SYNTH
TABLA TACKS TACOS TAELS TAIGA TAILS TAKER TAKES
TALCS TALES TALKS TALKY TAMED TAMER TAMES TAMPS TANGS
TANKS TANSY TAPAS TAPED TAPES TARES TARNS TAROS TARPS TARRY TARTS TASER TASKS TATER TATTY TAUPE
TAXED TAXES TAXIS TAXON TEAKS TEALS TEAMS TEARS TEARY TEATS TECHY TEEMS TEENS TEENY TELEX TELLS
TELLY TEMPI TEMPS TENCH TENDS TENON TENTS TEPEE TERMS TERNS TERRA TERRY TESTS TESTY TETRA TEXTS
THANE THAWS THETA THEWS THINE THINS THONG THRUM THUDS THUGS THUNK TIBIA TICKS TIDED TIDES TIERS
TIFFS TIKES TIKIS TILDE TILED TILER TILES TILLS TILTH TILTS TIMED TIMES TINES TINGS TINNY TINTS
TIPIS TIRES TITER TITHE TITRE TIZZY TOADS TOADY TODDY TOFFS TOFUS TOGAS TOILE TOILS TOLLS TOMBS
TOMES TONAL TONED TONER TONES TONGS TONNE TOOLS TOONS TOOTS TOPER TOPIS TOQUE TORTE TORTS TORUS
TOTED TOTES TOURS TOUTS TOWED TOWNS TOXIN TOYED TRAMS TRAPS TRAYS TREED TREES TREKS TRESS TREYS
TRIAD TRICE TRIER TRIES TRIGS TRIKE TRIMS TRIOS
TRIPE TRIPS TROMP TROPE TROTH TROTS TROYS TRUED TRUER
TRUGS TRUMP TRYST TSARS TUBAL TUBAS TUBBY TUBED
TUBES TUCKS TUFAS TUFTS TULLE TUMOR TUNAS TUNED TUNES
TUPLE TURBO TURFS TURFY TURNS TUSKS TUTTI TUTUS TUXES TWAIN TWEEN TWERP TWIGS TWINS TWITS TWIXT
TYKES TYPED TYPES TYPOS TYRES TYROS ULCER ULNAR ULNAS UMAMI UMBER UMBRA UNAPT UNARM UNARY UNBAR
UNBOX UNCAP UNFED UNFIX UNHIP UNITS UNLIT UNMAN UNMET UNPEG UNPIN UNSAY UNSET UNWED UPDOS UPEND
UPPED URGED URGES URINE USERS USING USURP USURY UTERI UVEAS UVULA VACUA VAGUS VALES VAMPS VANES
VAPED VAPES VAPID VASES VAUNT VEALS VEEPS VEERS VEILS VEINS VEINY VELAR VELDS VELDT VENAL VENDS
VENTS VERBS VERSO VERTS VESTS VETCH VEXED VEXES VIALS VIAND VIBES VICES VIEWS VILER VILES VINES
VINOS VIOLS VIREO VISAS VISES VITAE VITAS VIVAS
VLOGS VODKA VOIDS VOILA VOILE VOLES VOLTS VOMIT VOTED
VOTES VOWED VROOM VYING WACKO WADED WADER WADES WADIS WAFTS WAGED WAGES WAHOO WAIFS WAILS WAITS
WAKED WAKEN WAKER WAKES WALES WALKS WALLS WALLY WANDS WANED WANES WANLY WANNA WANTS WARDS WARES
WARMS WARNS WARPS WARTS WARTY WASHY WASPS WATTS WAVED WAVES WAXED WAXEN WAXES WEALS WEANS WEARS
WEEDS WEEKS WEENY WEEPS WEEPY WEFTS WEIRS WELCH WELDS WELLS WELLY WELSH WELTS WENCH WENDS WETLY
WHAMS WHELK WHELM WHELP WHETS WHEYS WHIMS WHINY WHIPS WHIRS WHIST WHITS WHIZZ WHOMP WHOPS WHORL
WICKS WIGHT WIKIS WILDS WILES WILLS WILLY WILTS WIMPS WIMPY WINDS WINED WINES WINEY WINGS WINKS
WINOS WIPED WIPES WIRED WIRES WISED WISPS WITHY WIVES WIZEN WOADS WODGE WOLDS WOLFS WOMBS WONKS
WONKY WOODS WOOED WOOER WOOFS WOOLS WOOLY WOOZY WORDS WORKS WORMS WORMY WORTS WOWED WRACK WRAPS
WRAPT WRENS WREST WRIER WRITS WROTH WRYLY XENON XEROX XYLEM YAHOO YANGS YANKS YAPPY YARDS YARNS
YAWED YAWLS YAWNS YEARS YELLS YELPS YENTA YESES
YETIS YIKES YOGAS YOGIC YOGIS YOKED YOKEL YOKES YOLKS
YOURS YOWLS YUANS YUCCA YUCKS YUCKY YULES YURTS ZEBUS ZEROS ZESTS ZETAS ZILCH ZINCS ZINES ZINGS
ZINGY ZIPPY ZITIS ZLOTY ZONAL ZONED ZONES ZOOMS
