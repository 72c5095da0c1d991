// The colors of each kind of day, from the top of the picture down.
import /site/src/rules/site { Weather }

pub fn sky_colors(weather: Weather) -> List<Str> {
  match weather {
    :bright => ["#62b6e4", "#a9def0", "#fdf1d6"]
    :golden => ["#7fb2d9", "#f3dcb0", "#ffc98a"]
    :hazy => ["#9cc9d6", "#d3e9df", "#f4f3cf"]
    :crisp => ["#2f86dd", "#7fc0f2", "#e2f4ff"]
    :rosy => ["#7f86cf", "#e0aed0", "#ffd2b0"]
  }
}

pub fn water_colors(weather: Weather) -> List<Str> {
  match weather {
    :bright => ["#3cc3cf", "#1a97b8", "#116b9e", "#0c4680"]
    :golden => ["#45bdb8", "#1f93a6", "#15688f", "#113f6e"]
    :hazy => ["#46c4ae", "#1e9c9f", "#126f88", "#0b476a"]
    :crisp => ["#35b4e0", "#1785cc", "#0f56a8", "#0a2c72"]
    :rosy => ["#55b0c4", "#3683ad", "#2c5a94", "#23346e"]
  }
}
