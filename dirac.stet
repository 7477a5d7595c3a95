// Reduces four-channel spatial sound to one channel, plus a direction and a spread for each
// frequency band, and plays it in stereo for any angle of the head.

pub module
