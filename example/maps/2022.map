3333333333面33面33面33面