# Offline prayer timetable packs

An HTTP service that stores prayer timetable packs for districts, provinces and islands, and chooses the smallest download that covers a traveler's places.
