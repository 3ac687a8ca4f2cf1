ACE ACT ADD AGE AGO AID AIM AIR ALE ALL AND ANT ANY APE APT ARC ARE ARK ARM ART ASH ASK ATE AWE AXE
BAD BAG BAN BAR BAT BAY BED BEE BEG BET BIB BID BIG BIN BIT BOA BOG BOW BOX BOY BUD BUG BUN BUS BUT
BUY CAB CAN CAP CAR CAT COB COD COG COT COW COY CRY CUB CUE CUP CUT DAB DAD DAM DAY DEN DEW DID DIG
DIM DIN DIP DOE DOG DOT DRY DUE DUG DUO DYE EAR EAT EBB EEL EGG EGO ELF ELK ELM EMU END ERA EVE EWE
EYE FAD FAN FAR FAT FED FEE FEW FIB FIG FIN FIR FIT FIX FLU FLY FOE FOG FOR FOX FRY FUN FUR GAP GAS
GEL GEM GET GIG GOT GUM GUT GUY GYM HAD HAM HAS HAT HAY HEM HEN HER HID HIM HIP HIS HIT HOE HOG HOP
HOT HOW HUB HUE HUG HUM HUT ICE ICY ILL IMP INK INN ITS IVY JAB JAM JAR JAW JAY JET JIG JOB JOG JOT
JOY JUG KEG KEY KID KIN KIT LAB LAD LAG LAP LAW LAY LED LEG LET LID LIE LIP LIT LOG LOT LOW MAD MAN
MAP MAT MAY MEN MET MID MIX MOB MOP MOW MUD MUG NAG NAP NET NEW NIB NIL NIP NOD NOR NOT NOW NUN NUT
OAK OAR OAT ODD ODE OFF OIL OLD ONE OPT ORB ORE OUR OUT OWE OWL OWN PAD PAL PAN PAT PAW PAY PEA PEG
PEN PET PEW PIE PIG PIN PIT PLY POD POP POT PRY PUB PUN PUP PUT RAG RAM RAN RAP RAT RAW RAY RED RIB
RID RIG RIM RIP ROB ROD ROT ROW RUB RUG RUM RUN RUT RYE SAD SAG SAP SAT SAW SAY SEA SEE SET SEW SHE
SHY SIP SIR SIT SIX SKI SKY SLY SOB SON SOW SOY SPA SPY SUM SUN TAB TAG TAN TAP TAR TAX TEA TEN THE
TIE TIN TIP TOE TON TOO TOP TOW TOY TRY TUB TUG TWO URN USE VAN VAT VET VOW WAG WAR WAS WAX WAY WEB
WED WET WHO WHY WIG WIN WIT WOE WOK WON WOW YAK YAM YES YET YEW YOU ZIP ZOO

ABLE ACHE ACID ACRE AGED AIRY AJAR ALLY ALSO ALTO AMID ARCH AREA ARMY ATOM AUNT AURA AUTO AVID AWAY
AXIS AXLE BABY BACK BAIL BAIT BAKE BALD BALE BALL BALM BAND BANG BANK BARD BARE BARK BARN BASE BASH
BASK BASS BATH BEAD BEAK BEAM BEAN BEAR BEAT BEEF BEEN BEEP BEER BEET BELL BELT BEND BENT BEST BIAS
BIKE BILL BIND BIRD BITE BLIP BLOB BLOT BLOW BLUE BLUR BOAR BOAT BODY BOIL BOLD BOLT BOND BONE BONY
BOOK BOOM BOON BOOT BORE BORN BOSS BOTH BOUT BOWL BRAG BRAN BREW BRIM BROW BUCK BULB BULK BULL BUMP
BUNK BUOY BURN BURY BUSH BUST BUSY BUZZ CAFE CAGE CAKE CALF CALL CALM CAME CAMP CANE CAPE CARD CARE
CARP CART CASE CASH CASK CAST CAVE CELL CENT CHAP CHAT CHEF CHEW CHIN CHIP CHOP CITE CITY CLAD CLAM
CLAN CLAP CLAW CLAY CLIP CLOG CLOT CLUB CLUE COAL COAT COAX CODE COIL COIN COLA COLD COLT COMB COME
CONE COOK COOL COOP COPE COPY CORD CORE CORK CORN COST COVE COZY CRAB CRAM CREW CRIB CROP CROW CUBE
CUFF CURB CURD CURE CURL CUTE DALE DAME DAMP DARE DARK DARN DART DASH DATA DATE DAWN DAZE DEAF DEAL
DEAR DEBT DECK DEED DEEP DEER DEFT DEFY DENT DENY DESK DIAL DICE DIET DIME DINE DIRE DIRT DISC DISH
DISK DIVE DOCK DOES DOLL DOME DONE DOOM DOOR DOSE DOVE DOWN DOZE DRAB DRAG DRAW DREW DRIP DROP DRUM
DUAL DUCK DUCT DUEL DUET DUKE DULL DUMP DUNE DUNK DUSK DUST DUTY DYED EACH EARL EARN EASE EAST EASY
ECHO EDGE EDIT ELSE ENVY EPIC EVEN EVER EVIL EXAM EXIT FACE FACT FADE FAIL FAIR FAKE FALL FAME FANG
FARE FARM FAST FATE FAWN FEAR FEAT FEED FEEL FEET FELL FELT FERN FEUD FILE FILL FILM FIND FINE FIRE
FIRM FISH FIST FIVE FIZZ FLAG FLAP FLAT FLAW FLAX FLEA FLED FLEE FLEW FLEX FLIP FLIT FLOP FLOW FOAL
FOAM FOIL FOLD FOLK FOND FONT FOOD FOOL FOOT FORD FORK FORM FORT FOUL FOUR FOWL FRAY FREE FRET FROG
FROM FUEL FULL FUME FUND FURY FUSE FUSS GAIN GAIT GALA GALE GAME GANG GAPE GASP GATE GAVE GAZE GEAR
GENE GERM GIFT GILL GIRL GIVE GLAD GLEE GLEN GLOW GLUE GLUM GNAT GNAW GOAL GOAT GOES GOLD GOLF GONE
GONG GOOD GOWN GRAB GRAM GRAY GREW GREY GRID GRIM GRIN GRIP GRIT GROW GRUB GULF GULL GULP GUSH GUST
HAIL HAIR HALF HALL HALO HALT HAND HANG HARD HARE HARM HARP HATE HAUL HAVE HAWK HAZE HAZY HEAD HEAL
HEAP HEAR HEAT HEED HEEL HEIR HELD HELM HELP HEMP HERB HERD HERE HERO HIDE HIGH HIKE HILL HILT HINT
HIRE HISS HIVE HOAX HOLD HOLE HOLY HOME HONE HONK HOOD HOOF HOOK HOOP HOOT HOPE HORN HOSE HOST HOUR
HOWL HUGE HULL HUMP HUNG HUNT HURL HURT HUSH HUSK HYMN ICON IDEA IDLE IDOL INCH INTO IRIS IRON ISLE
ITCH ITEM JADE JAIL JAZZ JEEP JEST JOIN JOKE JOLT JUMP JUNK JURY JUST JUTE KALE KEEL KEEN KEEP KELP
KEPT KICK KILN KILT KIND KING KISS KITE KIWI KNEE KNEW KNIT KNOB KNOT KNOW LACE LACK LADY LAID LAIR
LAKE LAMB LAMP LAND LANE LARD LARK LASH LAST LATE LAVA LAWN LAZY LEAD LEAF LEAK LEAN LEAP LEEK LEFT
LEND LENS LENT LESS LIAR LICK LIFE LIFT LIKE LILY LIMB LIME LIMP LINE LINK LINT LION LIST LIVE LOAD
LOAF LOAN LOBE LOCK LOFT LOGO LONE LONG LOOK LOOM LOOP LOOT LORD LORE LOSE LOSS LOST LOUD LOVE LUCK
LULL LUMP LUNG LURE LURK LUSH LUTE MADE MAID MAIL MAIN MAKE MALE MALL MALT MANE MANY MARE MARK MASH
MASK MASS MAST MATE MAZE MEAL MEAN MEAT MEEK MEET MELT MEMO MEND MENU MERE MESH MESS MICE MILD MILE
MILK MILL MIME MIND MINE MINT MISS MIST MITE MOAN MOAT MOCK MODE MOLE MONK MOOD MOON MOOR MORE MOSS
MOST MOTH MOVE MUCH MUCK MULE MUSE MUST MUTE MYTH NAIL NAME NAVY NEAR NEAT NECK NEED NEON NEST NEWS
NEWT NEXT NICE NINE NODE NONE NOOK NOON NORM NOSE NOTE NOUN NUMB OATH OBEY OBOE ODOR OGRE OILY OKAY
OMEN OMIT ONCE ONLY ONTO OOZE OPAL OPEN ORAL OVAL OVEN OVER PACE PACK PACT PAGE PAID PAIL PAIN PAIR
PALE PALM PANE PANG PANT PARK PART PASS PAST PATH PAVE PAWN PEAK PEAL PEAR PEAT PECK PEEK PEEL PEEP
PEER PERK PEST PICK PIER PIKE PILE PILL PINE PINK PINT PIPE PITY PLAN PLAY PLEA PLOD PLOT PLOW PLOY
PLUG PLUM PLUS POEM POET POKE POLE POLL POLO POND PONY POOL POOR PORE PORK PORT POSE POSH POST POUR
POUT PRAY PREY PRIM PROD PROP PUFF PULL PULP PUMA PUMP PUNT PURE PURR PUSH QUAY QUIT QUIZ RACE RACK
RAFT RAGE RAID RAIL RAIN RAKE RAMP RANG RANK RANT RARE RASH RATE RAVE READ REAL REAP REAR REED REEF
REEL REIN RELY RENT REST RICE RICH RIDE RIFT RIND RING RINK RIOT RIPE RISE RISK RITE ROAD ROAM ROAR
ROBE ROCK RODE ROLE ROLL ROOF ROOK ROOM ROOT ROPE ROSE ROSY RUBY RUDE RUIN RULE RUNG RUSH RUST SACK
SAFE SAGA SAGE SAID SAIL SAKE SALE SALT SAME SAND SANE SANG SANK SASH SAVE SCAN SCAR SEAL SEAM SEAT
SEED SEEK SEEM SEEN SEEP SELF SELL SEND SENT SEWN SHED SHIN SHIP SHOE SHOP SHOT SHOW SHUT SICK SIDE
SIFT SIGH SIGN SILK SILL SILO SILT SING SINK SITE SIZE SKID SKIM SKIN SKIP SLAB SLAM SLAP SLED SLID
SLIM SLIP SLIT SLOT SLOW SLUG SMOG SMUG SNAG SNAP SNIP SNOW SNUG SOAK SOAP SOAR SOCK SODA SOFA SOFT
SOIL SOLD SOLE SOLO SOME SONG SOON SOOT SORE SORT SOUL SOUP SOUR SOWN SPAN SPIN SPOT SPUN SPUR STAG
STAR STAY STEM STEP STEW STIR STOP STOW STUB STUN SUCH SUIT SULK SUNG SUNK SURE SURF SWAM SWAN SWAP
SWAY SWIM TACK TACO TACT TAIL TAKE TALE TALK TALL TAME TANK TAPE TART TASK TAUT TAXI TEAK TEAL TEAM
TEAR TELL TEND TENT TERM TEST TEXT THAN THAT THAW THEM THEN THEY THIN THIS THUD THUS TICK TIDE TIDY
TIED TIER TILE TILL TILT TIME TINT TINY TIRE TOAD TOFU TOGA TOIL TOLD TOLL TOMB TONE TOOK TOOL TORE
TORN TOSS TOUR TOWN TRAM TRAP TRAY TREE TREK TRIM TRIO TRIP TROT TRUE TUBA TUBE TUCK TUFT TUNA TUNE
TURF TURN TUSK TWIG TWIN TYPE UGLY UNDO UNIT UPON URGE USED USER VAIN VALE VANE VARY VASE VAST VEER
VEIL VEIN VENT VERB VERY VEST VETO VICE VIEW VINE VISA VOID VOLE VOLT VOTE WADE WAFT WAGE WAIL WAIT
WAKE WALK WALL WAND WANE WANT WARD WARM WARN WARP WARY WASH WASP WAVE WAVY WAXY WEAK WEAR WEED WEEK
WEEP WEFT WELD WELL WENT WEPT WERE WEST WHAT WHEN WHIM WHIP WICK WIDE WIFE WILD WILL WILT WILY WIND
WINE WING WINK WIPE WIRE WISE WISH WISP WITH WOKE WOLF WOOD WOOL WORD WORE WORK WORM WORN WOVE WRAP
WREN YARD YARN YAWN YEAR YELL YELP YOGA YOKE YOLK YOUR ZEAL ZERO ZEST ZINC ZONE ZOOM

ABBEY ABIDE ABOUT ABOVE ABYSS ACORN ACTOR ACUTE ADAPT ADEPT ADMIT ADOBE ADOPT ADORE ADORN ADULT
AFTER AGAIN AGENT AGILE AGLOW AGREE AHEAD AISLE ALARM ALBUM ALERT ALGAE ALIAS ALIBI ALIEN ALIGN
ALIKE ALIVE ALLEY ALLOW ALLOY ALOFT ALONE ALONG ALOOF ALOUD ALPHA ALTAR ALTER AMAZE AMBER AMBLE
AMEND AMONG AMPLE AMUSE ANGEL ANGER ANGLE ANGRY ANKLE ANNEX ANNOY ANVIL APART APPLE APPLY APRON
ARBOR ARENA ARGUE ARISE ARMOR AROMA AROSE ARRAY ARROW ASIDE ASPEN ASSET ATLAS ATTIC AUDIO AUDIT
AVERT AVOID AWAIT AWAKE AWARD AWARE AWFUL AWOKE BACON BADGE BADLY BAGEL BAGGY BAKER BALMY BANJO
BARGE BARON BASIC BASIL BASIN BASIS BASTE BATCH BATHE BATIK BATON BEACH BEARD BEAST BEECH BEGAN
BEGIN BEGUN BEIGE BEING BELLY BELOW BENCH BERET BERRY BERTH BINGO BIRCH BIRTH BISON BLACK BLADE
BLAME BLAND BLANK BLARE BLAST BLAZE BLEAK BLEAT BLEED BLEND BLESS BLIMP BLIND BLINK BLISS BLITZ
BLOCK BLOND BLOOD BLOOM BLOWN BLUFF BLUNT BLURB BLURT BLUSH BOARD BOAST BONUS BOOST BOOTH BOUGH
BOUND BOXER BRACE BRAID BRAIN BRAKE BRAND BRASH BRASS BRAVE BRAVO BRAWL BRAWN BREAD BREAK BREED
BRIAR BRIBE BRICK BRIDE BRIEF BRINE BRING BRINK BRISK BROAD BROIL BROKE BROOD BROOK BROOM BROTH
BROWN BRUNT BRUSH BRUTE BUDDY BUDGE BUGGY BUGLE BUILD BUILT BULGE BULKY BULLY BUMPY BUNCH BUNNY
BURLY BURNT BURST BUSHY BUYER CABIN CABLE CACHE CADET CAMEL CAMEO CANAL CANDY CANOE CAPER CARGO
CAROL CARRY CARVE CATCH CATER CAUSE CEASE CEDAR CELLO CHAIN CHAIR CHALK CHAMP CHANT CHAOS CHARM
CHART CHASE CHASM CHEAP CHEAT CHECK CHEEK CHEER CHESS CHEST CHEWY CHICK CHIDE CHIEF CHILD CHILI
CHILL CHIME CHIMP CHINA CHIRP CHIVE CHOIR CHOKE CHOMP CHORD CHORE CHOSE CHUNK CHURN CHUTE CIDER
CIGAR CINCH CIVIC CIVIL CLAIM CLAMP CLANG CLANK CLASH CLASP CLASS CLEAN CLEAR CLEAT CLEFT CLERK
CLICK CLIFF CLIMB CLING CLINK CLOAK CLOCK CLONE CLOSE CLOTH CLOUD CLOUT CLOVE CLOWN CLUCK CLUMP
CLUNG COACH COAST COBRA COCOA COLON COLOR COMET COMIC COMMA CORAL CORNY COUCH COUGH COULD COUNT
COURT COVER COVET COWER CRACK CRAFT CRAMP CRANE CRANK CRASH CRATE CRAVE CRAWL CRAZE CRAZY CREAK
CREAM CREED CREEK CREEP CREPE CREPT CRESS CREST CRIED CRIME CRIMP CRISP CROAK CROCK CROOK CROON
CROSS CROWD CROWN CRUDE CRUEL CRUMB CRUSH CRUST CRYPT CUBIC CURLY CURRY CURSE CURVE CYCLE DAILY
DAIRY DAISY DANCE DANDY DEALT DEBIT DEBUT DECAY DECOR DECOY DEFER DEITY DELAY DELTA DELVE DENIM
DENSE DEPOT DEPTH DERBY DETER DIARY DIGIT DIMLY DINER DINGO DINGY DIRTY DISCO DITCH DITTO DITTY
DIVER DIZZY DODGE DOING DOLLY DONOR DOUBT DOUGH DOWEL DOWNY DOZEN DRAFT DRAIN DRAKE DRAMA DRANK
DRAPE DRAWL DRAWN DREAD DREAM DRESS DRIED DRIFT DRILL DRINK DRIVE DROLL DRONE DROOL DROOP DROVE
DROWN DRYER DUMMY DUSKY DUSTY DUVET DWELL EAGER EAGLE EARLY EARTH EASEL EATEN EBONY EDICT EERIE
EIGHT EJECT ELBOW ELDER ELECT ELITE ELOPE ELUDE EMAIL EMBER EMPTY ENACT ENDOW ENEMY ENJOY ENSUE
ENTER ENTRY ENVOY EPOCH EQUAL EQUIP ERASE ERODE ERROR ERUPT ESSAY ETHIC EVADE EVENT EVERY EVICT
EVOKE EXACT EXALT EXCEL EXERT EXILE EXIST EXPEL EXTRA FABLE FACET FAINT FAIRY FAITH FALSE FANCY
FARCE FATAL FAULT FAUNA FAVOR FEAST FEIGN FENCE FERAL FERRY FETCH FEVER FEWER FIBER FIELD FIEND
FIERY FIFTH FIFTY FIGHT FILLY FINAL FINCH FIRST FISHY FIZZY FJORD FLAIL FLAIR FLAKE FLAKY FLAME
FLANK FLARE FLASH FLASK FLECK FLEET FLESH FLICK FLIER FLING FLINT FLIRT FLOAT FLOCK FLOOD FLOOR
FLORA FLOSS FLOUR FLOWN FLUFF FLUID FLUKE FLUNG FLUSH FLUTE FOAMY FOCAL FOCUS FOGGY FOLLY FORAY
FORCE FORGE FORGO FORTE FORTH FORTY FORUM FOUND FOYER FRAIL FRAME FRANK FRAUD FREAK FRESH FRIAR
FRIED FRILL FRISK FROCK FROND FRONT FROST FROTH FROWN FROZE FRUIT FUDGE FULLY FUNGI FUNKY FUNNY
FURRY FUSSY FUZZY GABLE GAUDY GAUGE GAUNT GAUZE GAVEL GECKO GEESE GENIE GENRE GHOST GIANT GIDDY
GIRTH GIVEN GIVER GLADE GLAND GLARE GLASS GLAZE GLEAM GLEAN GLIDE GLINT GLOAT GLOBE GLOOM GLORY
GLOSS GLOVE GNOME GOING GOOSE GORGE GOUGE GOURD GRACE GRADE GRAFT GRAIN GRAND GRANT GRAPE GRAPH
GRASP GRASS GRATE GRAVE GRAVY GRAZE GREAT GREED GREEN GREET GRIEF GRILL GRIME GRIMY GRIND GRIPE
GROAN GROOM GROSS GROUP GROUT GROVE GROWL GROWN GRUEL GRUFF GRUNT GUARD GUAVA GUESS GUEST GUIDE
GUILD GUILE GUILT GUISE GULLY GUMBO GUMMY GUPPY GUSTO GUSTY HABIT HAIRY HALVE HANDY HAPPY HARDY
HARSH HASTE HASTY HATCH HAUNT HAVEN HAVOC HAZEL HEADY HEARD HEART HEATH HEAVE HEAVY HEDGE HEFTY
HEIST HELLO HENCE HERON HIKER HILLY HINGE HIPPO HITCH HOARD HOBBY HOIST HOLLY HONEY HONOR HORDE
HORSE HOTEL HOUND HOUSE HOVEL HOVER HUMAN HUMID HUMOR HUNCH HURRY HUSKY HUTCH HYENA ICING IDEAL
IDIOM IGLOO IMAGE IMPLY INCUR INDEX INEPT INERT INFER INGOT INLAY INLET INNER INPUT IRATE IRONY
ISSUE ITCHY IVORY JAUNT JAZZY JELLY JETTY JEWEL JIFFY JOINT JOIST JOKER JOLLY JOUST JUDGE JUICE
JUICY JUMBO JUMPY JUROR KARMA KAYAK KEBAB KHAKI KIOSK KITTY KNACK KNAVE KNEAD KNEEL KNELT KNIFE
KNOCK KNOLL KNOWN KOALA LABEL LABOR LADEN LADLE LAGER LANCE LANKY LAPEL LAPSE LARCH LARGE LARVA
LASER LASSO LATCH LATER LATHE LAUGH LAYER LEAFY LEAKY LEAPT LEARN LEASE LEASH LEAST LEAVE LEDGE
LEECH LEGAL LEMON LEMUR LEVEL LEVER LIGHT LILAC LIMBO LIMIT LINEN LINER LINGO LITHE LIVER LIVID
LLAMA LOBBY LOCAL LODGE LOFTY LOGIC LOOSE LORRY LOSER LOTUS LOUSY LOVER LOWER LOWLY LOYAL LUCID
LUCKY LUMPY LUNAR LUNCH LUNGE LURCH LYING LYRIC MACAW MADAM MADLY MAGIC MAGMA MAIZE MAJOR MAKER
MANGO MANIA MANOR MAPLE MARCH MARRY MARSH MASON MATCH MAYBE MAYOR MEANT MEATY MEDAL MEDIA MEDIC
MELON MERCY MERGE MERIT MERRY MESSY METAL METER MIDST MIGHT MILKY MIMIC MINCE MINER MINOR MINTY
MINUS MIRTH MISER MISTY MIXER MOCHA MODEL MODEM MOIST MOLAR MONEY MONTH MOODY MOOSE MORAL MOSSY
MOTEL MOTIF MOTOR MOTTO MOUND MOUNT MOURN MOUSE MOUTH MOVER MOVIE MOWER MUDDY MUGGY MULCH MUMMY
MUNCH MURAL MURKY MUSHY MUSIC MUSTY NAIVE NANNY NASAL NASTY NAVAL NAVEL NEEDY NEIGH NERVE NEVER
NEWER NEWLY NICER NICHE NIECE NIFTY NIGHT NINJA NINTH NOBLE NOISE NOISY NOMAD NORTH NOTCH NOVEL
NUDGE NURSE NUTTY NYLON NYMPH OASIS OCCUR OCEAN ODDLY OFFER OFTEN OLDEN OLDER OLIVE OMEGA ONION
ONSET OPERA OPTIC ORBIT ORDER ORGAN OTHER OTTER OUGHT OUNCE OUTDO OUTER OVERT OWING OWNER OXIDE
OZONE PADDY PAINT PANDA PANEL PANIC PANSY PAPER PARKA PARRY PARTY PASTA PASTE PATCH PATIO PAUSE
PEACE PEACH PEARL PECAN PEDAL PENNY PEONY PERCH PERIL PERKY PESKY PESTO PETAL PETTY PHASE PHONE
PHOTO PIANO PICKY PIECE PIETY PILOT PINCH PIPER PITCH PITHY PIVOT PIXEL PIXIE PIZZA PLACE PLAID
PLAIN PLAIT PLANE PLANK PLANT PLATE PLAZA PLEAD PLEAT PLUCK PLUMB PLUME PLUMP PLUSH POACH POINT
POISE POKER POLAR POLKA POPPY PORCH POUCH POUND POWER PRANK PRAWN PREEN PRESS PRICE PRICK PRIDE
PRIME PRINT PRIOR PRISM PRIZE PROBE PRONE PRONG PROOF PROSE PROUD PROVE PROWL PROXY PRUNE PSALM
PUFFY PULSE PUNCH PUPIL PUPPY PUREE PURGE PURSE PUSHY PUTTY QUACK QUAIL QUAKE QUALM QUART QUEEN
QUELL QUERY QUEST QUEUE QUICK QUIET QUILL QUILT QUIRK QUITE QUOTA QUOTE RACER RADAR RADIO RAINY
RAISE RALLY RANCH RANGE RAPID RATIO RAVEN RAYON RAZOR REACH REACT READY REALM REBEL RECAP RECUR
REFER REGAL REIGN RELAX RELAY RELIC REMIT RENEW REPAY REPEL REPLY RESET RESIN RETRO REUSE REVEL
RHINO RHYME RIDER RIDGE RIFLE RIGHT RIGID RINSE RIPEN RISEN RISKY RIVAL RIVER RIVET ROAST ROBIN
ROBOT ROCKY RODEO ROGUE ROOMY ROOST ROTOR ROUGE ROUGH ROUND ROUSE ROUTE ROVER ROWDY ROYAL RUDDY
RUGBY RULER RUMBA RUMOR RURAL RUSTY SABLE SADLY SAFER SAINT SALAD SALON SALSA SALTY SALVE SAMBA
SANDY SATIN SAUCE SAUCY SAUNA SAVOR SAVVY SCALD SCALE SCALP SCALY SCAMP SCANT SCARE SCARF SCARY
SCENE SCENT SCOFF SCOLD SCONE SCOOP SCOOT SCOPE SCORE SCORN SCOUR SCOUT SCOWL SCRAP SCREW SCRUB
SCUBA SCUFF SEDAN SEIZE SENSE SEPIA SERUM SERVE SETUP SEVEN SEVER SEWER SHACK SHADE SHADY SHAFT
SHAKE SHAKY SHALE SHALL SHAME SHANK SHAPE SHARD SHARE SHARK SHARP SHAVE SHAWL SHEAF SHEAR SHEEN
SHEEP SHEER SHEET SHELF SHELL SHIFT SHINE SHINY SHIRE SHIRK SHIRT SHOAL SHOCK SHONE SHOOK SHOOT
SHORE SHORN SHORT SHOUT SHOVE SHOWN SHOWY SHRED SHREW SHRUB SHRUG SHUNT SHYLY SIEGE SIEVE SIGHT
SILKY SILLY SINCE SINEW SINGE SIREN SIXTH SIXTY SKATE SKEIN SKIER SKIFF SKILL SKIMP SKIRT SKULK
SKULL SKUNK SLACK SLANG SLANT SLASH SLATE SLEEK SLEEP SLEET SLEPT SLICE SLICK SLIDE SLIME SLIMY
SLING SLINK SLOPE SLOSH SLOTH SLUMP SLUNG SLURP SLUSH SLYLY SMACK SMALL SMART SMASH SMEAR SMELL
SMELT SMILE SMIRK SMITH SMOCK SMOKE SMOKY SNACK SNAIL SNAKE SNARE SNARL SNEAK SNEER SNIDE SNIFF
SNIPE SNOOP SNORE SNORT SNOUT SNOWY SNUFF SOAPY SOBER SOGGY SOLAR SOLID SOLVE SONAR SONIC SOOTY
SORRY SOUND SOUTH SPACE SPADE SPARE SPARK SPAWN SPEAK SPEAR SPECK SPEED SPELL SPELT SPEND SPENT
SPICE SPICY SPIKE SPIKY SPILL SPINE SPINY SPIRE SPITE SPLAT SPLIT SPOIL SPOKE SPOOF SPOOK SPOOL
SPOON SPORE SPORT SPOUT SPRAY SPREE SPRIG SPURN SPURT SQUAD SQUAT SQUID STACK STAFF STAGE STAIN
STAIR STAKE STALE STALK STALL STAMP STAND STANK STARE STARK START STASH STATE STAVE STEAK STEAL
STEAM STEED STEEL STEEP STEER STERN STICK STIFF STILL STILT STING STINK STINT STOCK STOIC STOKE
STOLE STOMP STONE STONY STOOD STOOL STOOP STORE STORK STORM STORY STOUT STOVE STRAP STRAW STRAY
STRIP STRUM STRUT STUCK STUDY STUFF STUMP STUNG STUNT STYLE SUAVE SUEDE SUGAR SUITE SULKY SUNNY
SUPER SURGE SURLY SUSHI SWAMP SWARM SWEAR SWEAT SWEEP SWEET SWELL SWEPT SWIFT SWINE SWING SWIPE
SWIRL SWISH SWOON SWOOP SWORD SWORE SWORN SWUNG SYRUP TABBY TABLE TABOO TACIT TACKY TAFFY TAINT
TAKEN TALLY TALON TANGO TANGY TAPER TAPIR TARDY TAROT TASTE TASTY TAUNT TAWNY TEACH TEASE TEDDY
TEETH TEMPO TEMPT TENET TENOR TENSE TENTH TEPID TERSE THANK THEFT THEIR THEME THERE THESE THICK
THIEF THIGH THING THINK THIRD THORN THOSE THREE THREW THROB THROW THUMB THUMP THYME TIARA TIDAL
TIGER TIGHT TIMER TIMID TINGE TIPSY TIRED TITAN TITLE TOAST TODAY TOKEN TONIC TOOTH TOPAZ TOPIC
TORCH TORSO TOTAL TOTEM TOUCH TOUGH TOWEL TOWER TOXIC TRACE TRACK TRACT TRADE TRAIL TRAIN TRAIT
TRAMP TRASH TRAWL TREAD TREAT TREND TRIAL TRIBE TRICK TRIED TRILL TRITE TROLL TROOP TROUT TROVE
TRUCE TRUCK TRULY TRUNK TRUSS TRUST TRUTH TUBER TULIP TUMMY TUNER TUNIC TUTOR TWANG TWEAK TWEED
TWEET TWICE TWILL TWINE TWIRL TWIST TYING UDDER ULTRA UNCLE UNCUT UNDER UNDID UNDUE UNFIT UNIFY
UNION UNITE UNITY UNTIE UNTIL UNZIP UPPER UPSET URBAN USAGE USHER USUAL UTTER VAGUE VALET VALID
VALOR VALUE VALVE VAPOR VAULT VEGAN VENOM VENUE VERGE VERSE VERVE VICAR VIDEO VIGIL VIGOR VILLA
VINYL VIOLA VIPER VIRAL VIRUS VISIT VISOR VISTA VITAL VIVID VIXEN VOCAL VOGUE VOICE VOTER VOUCH
VOWEL WACKY WAFER WAGER WAGON WAIST WAIVE WALTZ WASTE WATCH WATER WAVER WEARY WEAVE WEDGE WEEDY
WEIGH WEIRD WHACK WHALE WHARF WHEAT WHEEL WHERE WHICH WHIFF WHILE WHINE WHIRL WHISK WHITE WHOLE
WHOOP WHOSE WIDEN WIDER WIDOW WIDTH WIELD WINCE WINCH WINDY WIPER WISER WISPY WITCH WITTY WOKEN
WOMAN WOMEN WOODY WORDY WORLD WORRY WORSE WORST WORTH WOULD WOUND WOVEN WRATH WREAK WRECK WRING
WRIST WRITE WRONG WROTE WRUNG YACHT YEARN YEAST YIELD YODEL YOUNG YOUTH YUMMY ZEBRA ZESTY
