
3094040693 24235 32 2 4083
