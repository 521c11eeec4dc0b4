.season { width: auto }
.tall { height: 11rem }
figure { margin-inline: 0 }
