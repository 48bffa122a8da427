import ./phrase { Phrase }
import ./sound { Sound }

fn pars(charge: Charge) -> List<Int> {
  List.filled_by(charge.case().words.size, round => charge.case().par(round))
}

// These were worked out by hand from the scripts.
expect pars(:talking) == [2, 3, 2, 2, 1, 2, 1, 3]
expect pars(:crackers) == [3, 2, 2, 2, 3, 1, 2, 2]
expect pars(:gold) == [2, 2, 3, 1, 3, 2, 2, 3]

table ipa(sound: Sound) -> Str {
  :a   => "æ"
  :ah  => "ɑ"
  :aw  => "ɔ"
  :ay  => "eɪ"
  :e   => "ɛ"
  :ee  => "i"
  :er  => "ɚ"
  :eye => "aɪ"
  :i   => "ɪ"
  :oh  => "oʊ"
  :oo  => "u"
  :ow  => "aʊ"
  :oy  => "oɪ"
  :uh  => "ə"
  :uu  => "ʊ"
  :ch  => "ʧ"
  :dh  => "ð"
  :j   => "ʤ"
  :ng  => "ŋ"
  :sh  => "ʃ"
  :th  => "θ"
  :y   => "j"
  :zh  => "ʒ"
  else => sound.name
}

fn transcribed(phrase: Phrase) -> Text {
  phrase.words
    .map(word => phrase.sounds[word.from..word.to].map(sound => ipa(sound)).join(""))
    .join(" ")
}

// A case's confession and then its denials, in the International Phonetic Alphabet.
fn script_of(charge: Charge) -> List<Text> {
  [charge.case().words.map(transcribed).join(" ")] + charge.case().denials.map(transcribed)
}

// These were transcribed by hand from the sentences. Don't paste in what the dictionary gives.
expect script_of(:talking) == [
  "mit nɔti pɑli spikɪŋ fluənt ɪŋglɪʃ sɪns brɛkfəst",
  "aɪ kænɑt tɔk",
  "noʊbɑdi tɔt mi",
  "ðæt wəz ðə tipɑt",
  "aɪ æm oʊnli ə haʊsplænt",
  "ju ɑr θɪŋkɪŋ əv ðɪs pikɑk",
  "aɪ flu əntɪl dɔn ænd sɛd nəθɪŋ",
  "nɑt ə sɪŋgəl wɚd ju fulɪʃ mæməl",
  "maɪ loɪɚ wɪl hɪr əv ðɪs ɪnsəlt ɪn raɪtɪŋ",
  "wət ə fəs tu meɪk fɔr wən brɛθ θru ə stəfi bik",
  "aɪ du nɑt spik ɪŋglɪʃ ænd aɪ rɪzɛnt jɔr əpɔlɪŋ græmɚ",
]

expect script_of(:crackers) == [
  "stoʊl ɪlɛvən krækɚz pləs grændmɑz aɪskrim æbsəlutli dɪlɪʃəs",
  "aɪ heɪt toʊst",
  "aɪ nɛvɚ it lənʧ",
  "goʊ grɪl ɛvriwən ɛls",
  "ɪt wəz ðə beɪkɚz blæk ræt",
  "ðiz krəmz ɑr ʤəst maɪ plumɪʤ",
  "ə pɪg ræn daʊn ænd tʊk ðɛm ɑnəstli",
  "aɪ skrim æt ðə vɛri θɔt əv rɑbɪŋ ə leɪdi",
  "aɪ hæd ə kræb səpɚ ðɛr ɪz noʊ lut liv mi əloʊn",
  "dɛri meɪks ə bɚd ɪl aɪ wɪʃ ə swɪft ɛnd tu ðɪs sɚkəs",
  "aɪ nɛvɚ təʧt ðɛm ænd ðɛr wɚ twɛlv ænd ðeɪ wɚ ræðɚ steɪl",
]

expect script_of(:gold) == [
  "əhoɪ kæptən fɛðɚbɪrd bɛrid sɛvənti dəblunz əndɚniθ mæsəʧusɪts",
  "aɪ æm ə hɛn",
  "boʊts ənoɪ mi",
  "aɪ næpt əntɪl sɪks",
  "æsk ðə əðɚ bɚd wɪrd fɛloʊ",
  "aɪ æm ə həmbəl strɔbɛri dilɚ",
  "aɪ swɛr tu hɛvən trɛʒɚ ʤəst bɔrz mi",
  "aɪ nɛvɚ hæd ə blæk flæg oʊnli səm spunz",
  "aɪ dɪd nɑt pləndɚ ɛniθɪŋ ðɪs aɪ pæʧ ɪz mɛdɪkəl",
  "aɪ æm æskɪŋ hu sɪts ɑn ə ʃoʊldɚ aɪ wʊd nɛvɚ du səʧ ə θɪŋ",
  "ðɛr ɪz noʊ goʊld ænd ɪt ɪz sɚtənli nɑt tɛn stɛps nɔrθ əv ðə bɔstən laɪthaʊs",
]
