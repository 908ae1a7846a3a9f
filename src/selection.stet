// Chooses the designs that a request gets. Each is numbered by its place in the search's ranking.
import ./artwork { Artwork }
import ./design { Design }
import ./sheet { Numbered }

pub fn first_plain(ranking: [Design], count: Int) -> List<Numbered> {
  require count >= 1

  List.filled_by(min(count, ranking.size), index => {
    Numbered { number: index + 1, artwork: Artwork.plain(ranking[index]) }
  })
}
