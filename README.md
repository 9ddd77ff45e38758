# Verb Building Relay

An HTTP service for a classroom correspondence game. Teams take turns changing one part of a shared
verb toward their secret target meanings, using only the parts and rules that their teachers supply.
