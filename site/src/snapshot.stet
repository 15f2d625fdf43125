// The whole beach at one instant. Nothing else decides how it goes on if it's left alone.
import ./life/flags { Flag }
import ./play/silhouette { Silhouette }
import ./rules/beach { Beach }

pub data Snapshot { beach: Beach, flags: List<Flag>, finest: Silhouette }
