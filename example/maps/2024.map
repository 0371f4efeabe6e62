""UU""UU""UU""UUU™ffU™ffU™ffU™ff