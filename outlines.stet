// Finds the edges in a grayscale picture, and returns them as connected, one-pixel-wide chains.

pub module

import ./src/pictures

pub type Side = pictures.Side

pub type Picture = pictures.Picture
pub type PictureError = pictures.PictureError
