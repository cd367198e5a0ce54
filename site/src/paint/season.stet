// The colors of the year.
import ../rules/calendar { Month }

pub table Season | grass: Str | patch: Str | rough: Str | tuft: Str | leaves: Str | light: Str
    | flower: Str {
  spring  | "#93c266" | "#9fcb70" | "#6fa257" | "#5f9647" | "#4b8d4b" | "#f6dbe3" | "#fffbe6"
  summer  | "#86b657" | "#94c05f" | "#5f9449" | "#538638" | "#3f7f45" | "#62a353" | "#ffdc45"
  harvest | "#9dbb5b" | "#adc364" | "#829a4c" | "#73893d" | "#587f3d" | "#86a347" | "#c58ad0"
  autumn  | "#a8bf5c" | "#b7c766" | "#a89c45" | "#7f8f3a" | "#c3622b" | "#e89c3a" | "#d8702f"
}

pub table season_of(month: Month) -> Season {
  :april or :may        => :spring
  :june or :july        => :summer
  :august or :september => :harvest
  :october              => :autumn
}
