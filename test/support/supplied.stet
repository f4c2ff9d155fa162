// Makes sources from texts, for both the tests and the scripts.
import exacttext { Characters }

pub type Sources = List<(Characters, Size)>

// Each text is a cluster of weight 1.
pub fn clusters(texts: [Text]) -> Sources { weighted(texts.map(text => (text, Size(1)))) }

pub fn weighted(texts: [(Text, Size)]) -> Sources {
  texts.map(((text, weight)) => (Characters.cluster(text), weight))
}
