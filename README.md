# oldtv
An invented console's color signal and the television that decodes it, as a Stet package.
