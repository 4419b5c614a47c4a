import ./helpers { sentence, title }

// Among lowercase words, a short unknown word is an acronym, and a common or long one is shouting.
expect title("why the FBI and UNESCO met ISRO") == "Why the FBI and UNESCO Met ISRO"
expect sentence("this is VERY good and ASTONISHING") == "This is very good and astonishing"
expect sentence("WHO warns the US") == "WHO warns the US"
expect sentence("please DON'T shout") == "Please don't shout"

// In a shouted heading, a word has to earn its capitals.
expect title("THE LORD OF THE RINGS") == "The Lord of the Rings"
expect title("NASA'S DEAL WITH THE BBC AND FBI") == "NASA's Deal With the BBC and FBI"
expect sentence("HENRY VIII: WHO WAS HE?") == "Henry VIII: Who was he?"
expect sentence("OWLS HUNT VOLES") == "Owls hunt voles"
expect sentence("MR. FOX ON COVID-19") == "Mr. fox on COVID-19"
expect title("ΝΕΟΣ ΚΟΣΜΟΣ") == "Νεος Κοσμος"
expect title("ВОЙНА И МИР") == "Война И Мир"
expect title("NGOs WARN OF FAMINE") == "NGOs Warn of Famine"

// An unknown word is taken for an acronym up to five letters, and amid shouting only if no English
// word could start as it does.
expect title("the ESCAP and ECOSOC years") == "The ESCAP and Ecosoc Years"
expect title("TSA STOPS CRAB THIEF") == "TSA Stops Crab Thief"
expect title("ZWÖLF FREUNDE KOMMEN") == "Zwölf Freunde Kommen"
expect title("ÉCRIT POUR TOUJOURS") == "Écrit Pour Toujours"

// The plural of a common word is common too, unless that has only two letters.
expect title("the ISS and its BAGS") == "The ISS and Its Bags"

test "a Roman numeral keeps its capitals, even amid shouting" {
  tens = each("", "X", "XX")
  units = each("I", "II", "III", "IV", "V", "VI", "VII", "VIII", "IX", "X")

  // XI is also a name, so it's a guess.
  numeral = if tens + units == "XI" { "Xi" } else { tens + units }
  expect title("CHAPTER {tens}{units} BEGINS") == "Chapter {numeral} Begins"
}

// Shouting reaches the word on either side, but not past punctuation.
expect title("an OWL ATTACKS") == "An Owl Attacks"
expect title("an OWL, ATTACKED") == "An OWL, Attacked"
expect sentence("a HUGE OWL lands") == "A huge owl lands"
expect sentence("BREAKING: US wins") == "Breaking: US wins"

// Acronyms alone don't make a heading shouted, even once the rest has become capitals.
expect title("ISRO") == "ISRO"
expect title("the NASA ISRO JAXA deal") == "The NASA ISRO JAXA Deal"
expect title("NASA, ISRO, FBI") == "NASA, ISRO, FBI"
expect title("ISRO a") == "ISRO A"

// Capitals inside a word
expect sentence("Why YouTube And eBay Like mRNA") == "Why YouTube and eBay like mRNA"
expect title("THe cAPS lOCK of tHE iPhone") == "The cAPS lOCK of the iPhone"
expect title("iPhone sales: eBay wins") == "IPhone Sales: EBay Wins"
expect title("NEW mRNA DRUG") == "New mRNA Drug"
expect title("iOS UPDATE") == "IOS Update"
expect title("a nasa plan") == "A Nasa Plan"

// A listed name is no evidence either way.
expect sentence("OWLS LIKE iphone APPS", ["iPhone"]) == "Owls like iPhone apps"
expect sentence("ISRO HUNTS VOLES", ["ISRO"]) == "ISRO hunts voles"
