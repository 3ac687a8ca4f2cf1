ANAL ANUS ARSE ASS BITCH CHINK COCK COON CUM CUNT DAGO DICK DYKE FAG FUCK GOOK JAP JIZZ KIKE NIGGA
NIGGER PAKI PENIS PISS PORN PUSSY RAPE RAPIST SHIT SLUT SPIC TITS TWAT WANK WHORE WOG WOP
