img { position: absolute; max-width: none; height: auto; translate: -50% -50%; opacity: .8 }
