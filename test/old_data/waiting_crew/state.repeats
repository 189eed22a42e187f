˝ıå⁄rùÅxZ÷p+íÉ∏Ía√¸èh0i§ƒ>Å‚|…πÄv