













































3453727862 #2 165

1066162291 0 …‡«Ž¹±É%Ö©ý"%Wá°1Dhill

3772950868 0 …‡«Ž¹±É%Ö©ýœa²‰Ã°>Dhill

3067599713 2 
