AIR ARC ART BAY DAY DEN DEW DOE DUO ELK ELM ERA FLY FUN GEM HAY HEN HUE NEW OAK OAR OAT ORB ORE PAL
PAW PEA PIE RED SEA TEA TOY WAY YEW

BELL BOLD CALM CARE CLAY CORN DAWN DEAR DEER DOVE DRUM DUSK FERN FIRE GIFT GLOW GOLD HAND HARP HEAL
HILL HOME HOPE KIND KNOT LACE LAKE LAMP LARK LEAF LION LOOM LOVE MEND MINT MIST MOON NEST OPAL PALM
PATH PEAR PLAY PLUM POEM PURE RAIN REED REST ROAD ROBE ROOT ROSE SAGE SAIL SALT SAND SEAM SEED SILK
SNOW SONG SOUL STAR SWAN TALE TEAL TIDE TREE TRUE WARM WARP WAVE WEFT WELL WIND WISE WOOL WREN YARN

AMBER BLOOM BRAID BRAVE BREAD CEDAR CHARM CHEER CLOTH CLOUD CORAL CRAFT CRANE CROWN DANCE DREAM
EAGLE EARTH ELDER EMBER FAITH FEAST FLAME GLEAM GRACE GRAIN GREEN GROVE HAVEN HEART HERON HONEY
HONOR HORSE LEMON LIGHT LINEN LOYAL MANGO MAPLE MERCY MERIT MUSIC NOBLE NORTH OCEAN OLIVE PEACE
PEACH PEARL PLAIT POISE POWER PRIDE RIVER ROBIN ROYAL SATIN SHINE SHORE SKILL SMILE SPARK SPICE
SPOOL STONE STORM STORY SWEET TIGER TRUST TRUTH TWINE UNITY WATER WEAVE YOUTH
