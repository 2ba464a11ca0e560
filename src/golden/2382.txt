                       ANNALS OF THE WEATHER HENS
           Three centuries, faithfully raised from seed 2382

It pleased Providence, in making the valley of Addle, to leave the sky
unfurnished. All our weather comes out of eggs. An egg may be cracked
for what is in it, or hatched in hope of a hen who lays more; it cannot
be both, and each year the Keeper must choose. At Nether Sopping, over
the hill, they take whatever falls on them, and it shows.

In the beginning there were six hens. Queenie laid drizzle, Berengaria
sunshine, Thomasina gale, Dorcas thunder, Beryl fog and Eudoxia snow.
There was also a cock, Clive, who believed that it was all his doing.

I write without prejudice. That drizzle is the only serious weather, and
that no good ever came of a speckled hen, are matters of fact; and my
descent from the House of Furze, through an aunt, will be found to have
made no difference.


                          SIDONY THE WELL-FED
                          Keeper from 1 to 34

The first to bear the Spoon of office was Sidony Quill. The Quills
governed by affection, a method since discredited.

In the year 1 the Keeper spared an egg of sunshine, and got Berengaria
II, heiress to the sun of Berengaria and the drizzle of Clive.

         +----------------------------------------------------+
         |                THE BISHOP'S RIBBON                 |
         |                                                    |
         |  Lays rainbow. Seven colours, all fast.            |
         |  HABIT: Stays outdoors. Cannot manage stairs.      |
         |  TO USE: Crack with the red uppermost.             |
         +----------------------------------------------------+

In the year 6 an egg of thunder was cracked upon the King's tax
collector. It turned the milk in three parishes. The valley was entered
in his book as sea.

Two years later the rainbow of the Bishop's Ribbon attended evensong.
"Stays outdoors," says the notice. No money was returned.

Sidony died in 34, and was buried, by custom, pointed end down. There
had been bread every year, and complaints about the crust.


                            GODFREY THE MILD
                          Keeper from 35 to 61

The Spoon passed to Sidony's son, Godfrey Quill. There was no change of
policy, or of hat.

In 56 an egg of drizzle was cracked for the funeral of the Lord High
Sitter. It was grey, even and prolonged; I would give much to have been
there. It was not what he would have wanted.

In 61 the bells were rung for Thomasina II, who joined the gale of
Thomasina to the drizzle of Clive.

         +----------------------------------------------------+
         |                THE EARLY HORIZONTAL                |
         |                                                    |
         |  Lays sideways rain. Unrivalled for walls.         |
         |  HABIT: Punctual. Often early.                     |
         |  TO USE: Crack in the field next to the one you    |
         |  mean.                                             |
         +----------------------------------------------------+

Godfrey died in 61, while counting chickens. Nobody had starved, and so
he is little remembered.


                          HAWISE THE HENPECKED
                          Keeper from 62 to 97

The Spoon passed to Godfrey's daughter, Hawise Quill. Much was expected,
chiefly by the family.

In 62 there was hatched Dorcas II, in whom the thunder of Dorcas was
crossed with the drizzle of Clive.

         +----------------------------------------------------+
         |                 THE SUDDEN DUCHESS                 |
         |                                                    |
         |  Lays cloudburst. A month's rain while you wait.   |
         |  HABIT: Punctual. Ask any curate.                  |
         |  TO USE: Count the sheep before and after.         |
         +----------------------------------------------------+

In 71 died Eudoxia, the last of the first hens, having given the state
thirty-one eggs of snow and never a civil look.

That same year an egg of cloudburst was cracked in honour of the Bishop.
A pike was taken in the vestry. He has since blessed us by letter.

In 87 the sideways rain of the Early Horizontal missed the harvest
altogether, and came during the carols. "Punctual," says the notice. It
has since been reprinted, unaltered.

Hawise died in 97, in council, where it was not noticed until the vote.
There was no heir.


                        LEOFRIC THE MAGNIFICENT
                         Keeper from 98 to 124

Leofric Dimmock was elected, being everyone's third choice. The Dimmocks
would crack an egg to mark the cracking of another.

Leofric died in 124, of a peck long neglected. There was no heir.


                          BERTHA THE SUBMERGED
                         Keeper from 125 to 141

Bertha Furze succeeded, by a will in which the ink was nearly dry. The
Furzes bred for novelty, under the motto Let Us See.

In 130 an egg of sideways rain was cracked against the army of Nether
Sopping. All present were soaked on the left. The enemy stopped to
watch, and married locally.

Two years later an egg of gale was hatched after ninety-seven years at
the back of the shelf. Out came Alaric, a cockerel, with the opinions of
an earlier age.

In 141 the sun of Dumpling and the gale of Alaric were united in the
person of Gladys.

         +----------------------------------------------------+
         |               THE LAUNDRESS'S FRIEND               |
         |                                                    |
         |  Lays hot wind. Dries a shirt in passing.          |
         |  HABIT: Stays outdoors. Shy of carpets.            |
         |  TO USE: Keep away from butter.                    |
         +----------------------------------------------------+

That same year the fields were given one egg of rainbow, one of sideways
rain and one of cloudburst. The barley was visited by boat. The famine
was slight, and many looked the better for it.

In the famine of 141 Bertha was overthrown, having been found in the
coop, disguised. In the family we call it the retirement.


                           MILDRED THE TENDER
                         Keeper from 142 to 186

Order was restored by Mildred Wimble, who had done most to disturb it.

In 147 there was one snow egg left in the world, and no hen to lay
another. The miller's daughter Posy, aged six, was getting over a fever,
and asked for nothing else. Mildred heard the council's excellent
reasons for hatching it, and cracked it. It lay until Thursday. She said
that it was colder than she had wanted.

In 186 Boadicea II came forth, bearing the gale of Ida and the thunder
of Dennis, and the seedsman was sent for.

         +----------------------------------------------------+
         |                  THE PELTING GAME                  |
         |                                                    |
         |  Lays hail. A heavy cropper in any soil.           |
         |  HABIT: Keeps well. Shell like a church door.      |
         |  TO USE: Wear the bucket.                          |
         +----------------------------------------------------+

Its habit proved to be as stated. There was an inquiry.

Mildred died in 186, having felt for some time under the weather. There
was no heir.


                            CRISPIN THE DIM
                         Keeper from 187 to 224

The elders chose Crispin Yarrow, who was out of the room. The Yarrows
could refuse nothing to a child or a speckled hen.

In 189 Crispin staked the hot wind that the fields were waiting for, and
hatched it. The hen laid hail, in her own good time. The barley was
still green at Christmas. There was famine, and Nether Sopping sent
turnips, with a note.

In 205 an egg of hail was cracked for the Feast of Saint Swithin. The
largest stone was kept for a time, and named. The dancing was
involuntary.

In 210 the hot wind of the Laundress's Friend got into the dairy, and
could not be coaxed out. "Stays outdoors," says the notice. The seedsman
was not at home.

In 219 the Keeper went without an egg of hot wind, and hatched from it
Ursula II, who repaid it with forty of hot wind. It is a pity that such
gifts were not devoted to drizzle.

In 224 the hot wind of Ida, on which all depended, overslept. The barley
never ripened. In that famine they ate the thatch.

In the famine of 224 Crispin was overthrown in the middle of a speech on
the benefits of fasting.


                              ODO THE DRY
                         Keeper from 225 to 242

Odo Snell was raised up by the people, on a promise of lunch. The Snells
spent weather as though it fell from the sky.

In 236 an egg of gale was cracked for a state wedding. Several of the
hats were later reported from abroad. The marriage was more of the same.

In 242 nothing was cracked to wet the fields. The barley died of thirst.
There was famine, and the mice left the granary in a body.

In the famine of 242 Odo was overthrown, and sent to Nether Sopping,
though he pleaded for the pond.


                           BALDWIN THE DUSTY
                         Keeper from 243 to 254

Baldwin Thrupp seized the Spoon, with every appearance of reluctance.
The Thrupps could not see two kinds of weather without wishing to
introduce them.

In 243 nothing was cracked to wet the fields. The barley withered where
it stood. There was famine. A committee was formed, and ate the minutes.

In 249 the valley stood a week in its best clothes awaiting the
cloudburst of the Sudden Duchess. It came at Christmas. "Punctual," says
the notice. I have it before me.

In 254 nothing was cracked to wet the fields. The barley came up, looked
at the dust and went back. There was famine, and the hens were looked at
in a new way.

In the famine of 254 Baldwin was overthrown, and feathered, there being
no tar.


                             MAUD THE DEAF
                         Keeper from 255 to 262

Maud Mudge, who had been at the front of the crowd, was found to be
holding the Spoon. The Mudges held that thunder was capital, and should
never be spent. They had a shelf put up.

In 255 nothing was cracked to wet the fields. The barley withered where
it stood. There was famine, and grace was said from memory.

In 262 the high shelf held twenty eggs of hail, ten of gale and one of
thunder. An under-keeper, backing respectfully out of the room, missed
the door. All went off together. The barley was not found, nor was the
granary. The noise is thought to be still going on somewhere.

In the famine of 262 Maud was overthrown, and carried from office in the
small wheelbarrow.


                          WYSTAN THE OVERCAST
                         Keeper from 263 to 275

Order was restored by Wystan Pellow, who had done most to disturb it.
The Pellows were a soft house, and allowed speckled hens on the
furniture.

In 263 nothing was cracked to wet the fields. The barley came up, looked
at the dust and went back. There was famine.

In 275 the bells were rung for Olive II, who joined the sun of Dumpling
II to the thunder of Norman.

         +----------------------------------------------------+
         |                 THE BUFF OPPRESSOR                 |
         |                                                    |
         |  Lays swelter. A rich, close heat that will cut    |
         |  with a knife.                                     |
         |  HABIT: Gentle. Will not wake a cat.               |
         |  TO USE: Settle all quarrels beforehand.           |
         +----------------------------------------------------+

The promise has held to this day, and the seedsman cannot account for
it.

That same year Wystan staked the sunshine that the fields were waiting
for, and hatched it. The hen laid swelter, in her own good time. The
barley sulked in the cold. There was famine.

In the famine of 275 Wystan was overthrown, and made to explain it to
the hens.


                           JOAN THE EXPENSIVE
                         Keeper from 276 to 300

Joan Tarn seized the Spoon, with every appearance of reluctance. The
Tarns thought a full shelf vulgar, and had weather even on weekdays.

In 279 Joan staked the cloudburst that the fields were waiting for, and
hatched it. It was a cockerel. The barley died of thirst. There was
famine.

Joan is Keeper still, and pays my wages, and is the wisest of them all.


                             THE RECKONING

In 300 years there were laid 1,089 eggs, of which 986 were cracked and
eighty-seven hatched, leaving sixteen eggs on the shelf. We have had
forty-three years of famine. There is no snow, and not a speckled bird
left. I had expected to be more pleased.

Here I lay down my pen, which the hen it came from has been watching for
some time.
