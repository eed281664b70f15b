// Everyone who lives in the village. The seed decides who meets whom.

pub table Family | surname: Str  | girl: Str {
  perera         | "Perera"      | "Nimali"
  silva          | "Silva"       | "Sanduni"
  bandara        | "Bandara"     | "Tikiri"
  fernando       | "Fernando"    | "Dilini"
  herath         | "Herath"      | "Amaya"
  gamage         | "Gamage"      | "Kumari"
  liyanage       | "Liyanage"    | "Sithumi"
  ratnayake      | "Ratnayake"   | "Menike"
  weerasinghe    | "Weerasinghe" | "Hiruni"
  nadarajah      | "Nadarajah"   | "Meena"
  kandiah        | "Kandiah"     | "Kavitha"
  sivalingam     | "Sivalingam"  | "Yalini"
}

// Every family has one small girl, and some of these.
pub type Relative = mother | father | grandmother | grandfather | brother
pub type Member = girl | relative(Relative)

pub table Animal | called: Str        | upsets: Str {
  cat            | "a cat"            | "trips"
  dog            | "a dog"            | "bowls over"
  goat           | "a goat"           | "butts"
  monkey         | "a monkey"         | "topples"
  calf           | "a buffalo calf"   | "barges into"
  mongoose       | "a mongoose"       | "darts under"
  monitor        | "a monitor lizard" | "slithers under"
  peacock        | "a peacock"        | "flusters"
  porcupine      | "a porcupine"      | "prickles"
  elephant       | "a baby elephant"  | "bumps"
  piglet         | "a wild piglet"    | "upends"
}

// `loses` says what becomes of the bystander's load, and is followed by a yard.
pub table Bystander | called: Str          | loses: Str {
  drummer           | "the drummer"        | "drum rolls through"
  coconut_seller    | "the coconut seller" | "king coconuts bounce through"
  aunt              | "a visiting aunt"    | "crisp kokis wheel through"
  postman           | "the postman"        | "letters flutter across"
  headman           | "the headman"        | "umbrella sails across"
  schoolboy         | "a schoolboy"        | "kite swoops over"
  balloon_seller    | "the balloon seller" | "balloons drift across"
  egg_lady          | "the egg lady"       | "hens flap through"
  uncle             | "somebody’s uncle"   | "firecrackers go banging through"
  dancer            | "the dancer"         | "demon mask bounds through"
  carter            | "the carter"         | "spare wheel trundles through"
}
